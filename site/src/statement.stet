// The budget as rows, which the printed tables and the spreadsheet are both made from.
import csv
import fields
import ./explanations { why_unresolved }
import ./rules/bills { chargeable_kg, cites_count }
import ./rules/breaches { total_value }
import ./rules/budget { Account, Budget, CityBudget, Consignment, Split, quoted_in }
import ./rules/crates { Crate }
import ./rules/flights { crowded_days }
import ./rules/lenders { City, Cost }
import ./rules/plan { Plan }
import ./rules/project { Project }
import ./rules/terms { Terms }
import ./wording { grouped }

// `agreed` is the percentage that an institution bears, on a row for one kind of cost.
pub data Row {
  label: Text,
  basis: Text,
  agreed: Int? = none,
  total: Int,
  lender: Int,
  home: Int,
  is_total: Bool = false,
}

pub Row is fields.Fields

fn row(label: Str, basis: Str, split: Split) -> Row {
  Row { label, basis, total: split.total, lender: split.lender, home: split.home }
}

fn total_row(basis: Str, split: Split) -> Row {
  Row { ..row("Total", basis, split), is_total: true }
}

pub fn city_rows(budget: Budget, terms: Terms) -> List<Row> {
  var rows = budget.cities.map(it => row(it.city.name, load(it.consignments, terms), it.split()))
  rows.push(total_row(load(budget.consignments(), terms), budget.split()))
  rows
}

fn load(consignments: [Consignment], terms: Terms) -> Text {
  objects = wording.objects(consignments.sum(it => it.shipment.object_count()))
  quoted = with_quoted(quoted_in(consignments, _ => true), terms)
  "{objects} in {wording.shipments(consignments.size)}{quoted}"
}

fn with_quoted(quoted: Int?, terms: Terms) -> Text {
  quoted.map(amount => ", with {wording.money(amount, terms.currency)} quoted") else ""
}

pub fn account_rows(account: Account, city: CityBudget, terms: Terms) -> List<Row> {
  lender = account.lender
  own = city.consignments.filter(it => it.shipment.crates.any(crate => crate.lender == lender.id))
  var rows = account.lines.map(line => Row {
    ..row(line.cost.label, basis(line.cost, lender.id, own, city.city, terms), line.split),
    agreed: lender.agreement.share(line.cost),
  })

  objects = wording.objects(account.crates.sum(crate => crate.pieces.size))
  quoted = with_quoted(quoted_in(own, charge => charge.lender == lender.id), terms)
  rows.push(total_row("{objects}{quoted}", account.split()))
  rows
}

// What a cost is charged on, so that a reader can check it. `own` are the institution's shipments.
// Those that have a quote for this cost aren't charged by the rates, so they're given apart.
fn basis(cost: Cost, lender: Int, own: [Consignment], city: City, terms: Terms) -> Text {
  estimated = own.filter(it => not it.shipment.is_quoted(cost))
  crates = estimated.flat_map(it => it.shipment.crates.filter(crate => crate.lender == lender))
  by_rates = basis_of_estimate(cost, crates, estimated.size, city, terms)
  amount = quoted_in(own, it => it.lender == lender and it.cost == cost) else return by_rates
  quoted = "{wording.money(amount, terms.currency)} quoted"
  if estimated.is_empty() { quoted } else { "{by_rates}, plus {quoted}" }
}

fn basis_of_estimate(
  cost: Cost,
  crates: [Crate],
  shipments: Int,
  city: City,
  terms: Terms,
) -> Text {
  match cost {
    :crates => {
      area = F64(crates.sum(crate => crate.outside().surface())) / 10_000.0
      "{wording.crates(crates.size)}, {area.to_fixed(1)} m²"
    }
    :freight => {
      weight = wording.kilograms(crates.sum(crate => chargeable_kg(crate)))
      "{weight} chargeable, at {terms.currency.symbol}{city.freight_per_kg}"
    }
    :couriers => "On {wording.shipments(shipments)}"
    :insurance => {
      value = wording.money(total_value(crates), terms.currency)
      "{grouped("{terms.rates.insurance_percent}")}% of {value}"
    }
    :permits => {
      permits = crates.sum(crate => crate.pieces.size).with_noun("export permit", "export permits")
      cites = crates.sum(crate => cites_count(crate))
      if cites == 0 { permits } else { "{permits}, {cites} CITES" }
    }
    :handling => "{wording.crates(crates.size)}, {shipments.with_noun("arrival", "arrivals")}"
  }
}

pub fn departure(consignment: Consignment, terms: Terms) -> Text {
  shipment = consignment.shipment
  (day, objects) = (wording.date(shipment.leaves), wording.objects(shipment.object_count()))
  value = wording.money(shipment.value, terms.currency)
  cost = wording.money(consignment.bill.total(), terms.currency)
  quoted = with_quoted(quoted_in([consignment], _ => true), terms)
  "{consignment.name} leaves {day} with {objects}, insured for {value}, and costs {cost}{quoted}."
}

// What a reader has to know before relying on the total, or booking a flight.
pub fn caveats(budget: Budget, plan: Plan, terms: Terms) -> List<Text> {
  var sentences = List<Text>()
  if not plan.unresolved.is_empty() {
    left_out = wording.objects(plan.unresolved.size)
    sentences.push("This leaves out {left_out}, listed at the end as unresolved.")
  }

  if quoted_in(budget.consignments(), _ => true) is some(amount) {
    total = wording.money(budget.split().total, terms.currency)
    sentences.push("Of the total of {total}, {wording.money(amount, terms.currency)} is quoted.")
  }

  estimated = budget.cities.filter(it => not it.city.is_quoted).map(it => "{it.city.name}")
  if not estimated.is_empty() {
    cities = wording.listed(estimated)
    sentences.push("The rates from {cities} are estimates, and haven't been quoted.")
  }

  limit = wording.money(terms.limits.value, terms.currency)
  for crowded in crowded_days(budget.consignments(), terms.limits.value) {
    (names, day) = (wording.listed(crowded.names), wording.date(crowded.day))
    value = wording.money(crowded.value, terms.currency)
    sentences.push(
      "{names} leave on {day} and are worth {value} together, over the insurer's limit of {limit}, so each must fly on a different aircraft."
    )
  }

  sentences
}

// There are no rows of totals, and the notes have no amounts, so that a column can be summed.
pub fn to_csv(budget: Budget, plan: Plan, project: Project) -> Text {
  terms = project.terms
  var out = csv.Writer.for_people(',')
  out.write_row([
    "City", "Institution", "Cost", "Basis", "Currency", "Amount", "Agreed %", "Institution bears",
    "Benin City bears",
  ])
  for city in budget.cities {
    for account in city.accounts {
      for line in account_rows(account, city, terms) {
        agreed = line.agreed else continue
        out.write_row([
          city.city.name,
          account.lender.name,
          line.label,
          line.basis,
          terms.currency.name.upper_ascii(),
          "{line.total}",
          "{agreed}",
          "{line.lender}",
          "{line.home}",
        ])
      }
    }
  }

  for city in budget.cities {
    for it in city.consignments {
      if it.shipment.booking is none { continue }
      out.write_row([city.city.name, "", "Booked", departure(it, terms), "", "", "", "", ""])
    }
  }

  for caveat in caveats(budget, plan, terms) {
    out.write_row(["", "", "Note", caveat, "", "", "", "", ""])
  }

  for held in plan.unresolved {
    entry = project.entry(held.artwork)
    note = "{entry.details.title}: {why_unresolved(held, project)}"
    out.write_row([entry.city, entry.institution, "Unresolved", note, "", "", "", "", ""])
  }

  out.take_text()
}
