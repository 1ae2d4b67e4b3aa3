// The budget as rows, which the printed tables and the spreadsheet are both made from.
import csv
import fields
import ./rules/bills { chargeable_kg, cites_count }
import ./rules/breaches { total_value }
import ./rules/budget { Account, Budget, Split }
import ./rules/lenders { City, Cost }
import ./rules/terms { Terms }
import ./wording { grouped }

// `agreed` is the percentage that an institution bears, on a row for one kind of cost.
pub data Row {
  label: Text,
  basis: Text,
  agreed: Int? = none,
  total: Int,
  lender: Int,
  home: Int,
  is_total: Bool = false,
}

pub Row is fields.Fields

fn row(label: Str, basis: Str, split: Split) -> Row {
  Row { label, basis, total: split.total, lender: split.lender, home: split.home }
}

fn total_row(basis: Str, split: Split) -> Row {
  Row { ..row("Total", basis, split), is_total: true }
}

pub fn city_rows(budget: Budget) -> List<Row> {
  var rows = budget.cities.map(
    it => row(it.city.name, load(it.object_count(), it.consignments.size), it.split())
  )
  shipments = budget.cities.sum(it => it.consignments.size)
  rows.push(total_row(load(budget.object_count(), shipments), budget.split()))
  rows
}

fn load(objects: Int, shipments: Int) -> Text {
  "{wording.objects(objects)} in {wording.shipments(shipments)}"
}

pub fn account_rows(account: Account, city: City, terms: Terms) -> List<Row> {
  var rows = account.lines.map(line => Row {
    ..row(line.cost.label, basis(line.cost, account, city, terms), line.split),
    agreed: account.lender.agreement.share(line.cost),
  })

  rows.push(
    total_row(wording.objects(account.crates.sum(crate => crate.pieces.size)), account.split())
  )
  rows
}

// What a cost is charged on, so that a reader can check it.
fn basis(cost: Cost, account: Account, city: City, terms: Terms) -> Text {
  crates = account.crates
  match cost {
    :crates => {
      area = F64(crates.sum(crate => crate.outside().surface())) / 10_000.0
      "{wording.crates(crates.size)}, {area.to_fixed(1)} m²"
    }
    :freight => {
      weight = wording.kilograms(crates.sum(crate => chargeable_kg(crate)))
      "{weight} chargeable, at {terms.currency.symbol}{city.freight_per_kg}"
    }
    :couriers => "On {wording.shipments(account.shipments)}"
    :insurance => {
      value = wording.money(total_value(crates), terms.currency)
      "{grouped("{terms.rates.insurance_percent}")}% of {value}"
    }
    :permits => {
      permits = crates.sum(crate => crate.pieces.size).with_noun("export permit", "export permits")
      cites = crates.sum(crate => cites_count(crate))
      if cites == 0 { permits } else { "{permits}, {cites} CITES" }
    }
    :handling =>
      "{wording.crates(crates.size)}, {account.shipments.with_noun("arrival", "arrivals")}"
  }
}

// There are no rows of totals, so that a column can be summed.
pub fn to_csv(budget: Budget, terms: Terms) -> Text {
  var out = csv.Writer.for_people(',')
  out.write_row([
    "City", "Institution", "Cost", "Basis", "Currency", "Amount", "Agreed %", "Institution bears",
    "Benin City bears",
  ])
  for city in budget.cities {
    for account in city.accounts {
      for line in account_rows(account, city.city, terms) {
        agreed = line.agreed else continue
        out.write_row([
          city.city.name,
          account.lender.name,
          line.label,
          line.basis,
          terms.currency.name.upper_ascii(),
          "{line.total}",
          "{agreed}",
          "{line.lender}",
          "{line.home}",
        ])
      }
    }
  }

  out.take_text()
}
