// The budget as rows, which the printed tables and the spreadsheet are both made from.
import csv
import fields
import ./explanations { why_unresolved }
import ./rules/bills { chargeable_kg, cites_count }
import ./rules/breaches { total_value }
import ./rules/budget { Account, Budget, Consignment, Split }
import ./rules/flights { crowded_days }
import ./rules/lenders { City, Cost }
import ./rules/plan { Plan }
import ./rules/project { Project }
import ./rules/terms { Terms }
import ./wording { grouped }

// `agreed` is the percentage that an institution bears, on a row for one kind of cost.
pub data Row {
  label: Text,
  basis: Text,
  agreed: Int? = none,
  total: Int,
  lender: Int,
  home: Int,
  is_total: Bool = false,
}

pub Row is fields.Fields

fn row(label: Str, basis: Str, split: Split) -> Row {
  Row { label, basis, total: split.total, lender: split.lender, home: split.home }
}

fn total_row(basis: Str, split: Split) -> Row {
  Row { ..row("Total", basis, split), is_total: true }
}

pub fn city_rows(budget: Budget) -> List<Row> {
  var rows = budget.cities.map(
    it => row(it.city.name, load(it.object_count(), it.consignments.size), it.split())
  )
  shipments = budget.cities.sum(it => it.consignments.size)
  rows.push(total_row(load(budget.object_count(), shipments), budget.split()))
  rows
}

fn load(objects: Int, shipments: Int) -> Text {
  "{wording.objects(objects)} in {wording.shipments(shipments)}"
}

pub fn account_rows(account: Account, city: City, terms: Terms) -> List<Row> {
  var rows = account.lines.map(line => Row {
    ..row(line.cost.label, basis(line.cost, account, city, terms), line.split),
    agreed: account.lender.agreement.share(line.cost),
  })

  rows.push(
    total_row(wording.objects(account.crates.sum(crate => crate.pieces.size)), account.split())
  )
  rows
}

// What a cost is charged on, so that a reader can check it.
fn basis(cost: Cost, account: Account, city: City, terms: Terms) -> Text {
  crates = account.crates
  match cost {
    :crates => {
      area = F64(crates.sum(crate => crate.outside().surface())) / 10_000.0
      "{wording.crates(crates.size)}, {area.to_fixed(1)} m²"
    }
    :freight => {
      weight = wording.kilograms(crates.sum(crate => chargeable_kg(crate)))
      "{weight} chargeable, at {terms.currency.symbol}{city.freight_per_kg}"
    }
    :couriers => "On {wording.shipments(account.shipments)}"
    :insurance => {
      value = wording.money(total_value(crates), terms.currency)
      "{grouped("{terms.rates.insurance_percent}")}% of {value}"
    }
    :permits => {
      permits = crates.sum(crate => crate.pieces.size).with_noun("export permit", "export permits")
      cites = crates.sum(crate => cites_count(crate))
      if cites == 0 { permits } else { "{permits}, {cites} CITES" }
    }
    :handling =>
      "{wording.crates(crates.size)}, {account.shipments.with_noun("arrival", "arrivals")}"
  }
}

pub fn departure(consignment: Consignment, terms: Terms) -> Text {
  shipment = consignment.shipment
  (day, objects) = (wording.date(shipment.leaves), wording.objects(shipment.object_count()))
  value = wording.money(shipment.value, terms.currency)
  cost = wording.money(consignment.bill.total(), terms.currency)
  "{consignment.name} leaves {day} with {objects}, insured for {value}, and costs {cost}."
}

// What a reader has to know before relying on the total, or booking a flight.
pub fn caveats(budget: Budget, plan: Plan, terms: Terms) -> List<Text> {
  var sentences = List<Text>()
  if not plan.unresolved.is_empty() {
    left_out = wording.objects(plan.unresolved.size)
    sentences.push("This leaves out {left_out}, listed at the end as unresolved.")
  }

  estimated = budget.cities.filter(it => not it.city.is_quoted).map(it => "{it.city.name}")
  if not estimated.is_empty() {
    cities = wording.listed(estimated)
    sentences.push("The rates from {cities} are estimates, and haven't been quoted.")
  }

  limit = wording.money(terms.limits.value, terms.currency)
  for crowded in crowded_days(budget.consignments(), terms.limits.value) {
    (names, day) = (wording.listed(crowded.names), wording.date(crowded.day))
    value = wording.money(crowded.value, terms.currency)
    sentences.push(
      "{names} leave on {day} and are worth {value} together, over the insurer's limit of {limit}, so each must fly on a different aircraft."
    )
  }

  sentences
}

// There are no rows of totals, and the notes have no amounts, so that a column can be summed.
pub fn to_csv(budget: Budget, plan: Plan, project: Project) -> Text {
  terms = project.terms
  var out = csv.Writer.for_people(',')
  out.write_row([
    "City", "Institution", "Cost", "Basis", "Currency", "Amount", "Agreed %", "Institution bears",
    "Benin City bears",
  ])
  for city in budget.cities {
    for account in city.accounts {
      for line in account_rows(account, city.city, terms) {
        agreed = line.agreed else continue
        out.write_row([
          city.city.name,
          account.lender.name,
          line.label,
          line.basis,
          terms.currency.name.upper_ascii(),
          "{line.total}",
          "{agreed}",
          "{line.lender}",
          "{line.home}",
        ])
      }
    }
  }

  for city in budget.cities {
    for it in city.consignments {
      if it.shipment.booking is none { continue }
      out.write_row([city.city.name, "", "Booked", departure(it, terms), "", "", "", "", ""])
    }
  }

  for caveat in caveats(budget, plan, terms) {
    out.write_row(["", "", "Note", caveat, "", "", "", "", ""])
  }

  for held in plan.unresolved {
    entry = project.entry(held.artwork)
    note = "{entry.details.title}: {why_unresolved(held, project)}"
    out.write_row([entry.city, entry.institution, "Unresolved", note, "", "", "", "", ""])
  }

  out.take_text()
}
