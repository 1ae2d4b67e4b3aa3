// What one shipment costs, and which institution's objects each cost is for.
import ./crates { Crate }
import ./lenders { City, Cost }
import ./shipments { Shipment }
import ./terms { Rates }
import ./units { Quote }

// Airlines charge for a crate's weight or its bulk, whichever is more, at this rate of exchange.
pub const cubic_cm_per_chargeable_kg = 6000

pub data Charge { lender: Int, cost: Cost, amount: Int }

pub data Bill { couriers: Int, charges: List<Charge> }

pub fn Bill.total(self) -> Int { @charges.sum(charge => charge.amount) }

pub fn Bill.amount(self, cost: Cost) -> Int {
  @charges.filter(charge => charge.cost == cost).sum(charge => charge.amount)
}

pub fn Bill.amount_for(self, lender: Int, cost: Cost) -> Int {
  @charges.filter(it => it.lender == lender and it.cost == cost).sum(charge => charge.amount)
}

pub fn chargeable_kg(crate: Crate) -> Int {
  max(crate.weight(), crate.outside().volume().ceil_div(cubic_cm_per_chargeable_kg))
}

pub fn cites_count(crate: Crate) -> Int {
  crate.pieces.count(piece => piece.artwork.details.material.needs_cites)
}

pub spec fn has_crate_from(shipment: Shipment, lender: Int) -> Bool {
  any crate in shipment.crates { crate.lender == lender }
}

// A quote takes the place of the estimate for its cost, and the other estimates stand.
pub fn bill_for(shipment: Shipment, city: City) -> Bill {
  // An institution is only charged for a shipment that carries a crate of its own.
  claim every charge in result.charges { has_crate_from(shipment, charge.lender) }

  // The institutions' parts of a quote add up to exactly that quote.
  claim every cost: Cost {
    if shipment.quotes().of_cost(cost) is some(quote) { result.amount(cost) == quote }
  }

  // A cost that has no quote is charged as it's estimated.
  claim every cost: Cost {
    shipment.is_quoted(cost)
      or of_kind(result.charges, cost) == of_kind(estimate_for(shipment, city).charges, cost)
  }

  estimate = estimate_for(shipment, city)
  quotes = shipment.quotes()
  var charges = estimate.charges
  for at, cost in Cost.all {
    invariant every kind: Cost {
      if Cost.all[..at].has(kind) and quotes.of_cost(kind) is some(quote) {
        of_kind(charges, kind).sum(charge => charge.amount) == quote
      } else {
        of_kind(charges, kind) == of_kind(estimate.charges, kind)
      }
    }

    quote = quotes.of_cost(cost) else continue
    replace_kind(edit charges, cost, parts_of(quote, cost, estimate, shipment))
  }

  Bill { ..estimate, charges }
}

spec fn of_kind(charges: [Charge], cost: Cost) -> [Charge] {
  charges.filter(charge => charge.cost == cost)
}

fn replace_kind(edit charges: List<Charge>, cost: Cost, parts: [Charge]) {
  proved require every part in parts { part.cost == cost }
  claim of_kind(charges, cost) == parts
  claim every other: Cost {
    other == cost or of_kind(charges, other) == of_kind(old charges, other)
  }

  prove every other: Cost {
    other == cost
      or of_kind(charges.filter(charge => charge.cost != cost), other) == of_kind(charges, other)
  } by {
    others_stay(charges, cost, other)
  }

  charges = charges.filter(charge => charge.cost != cost) + parts
}

proof fn others_stay(charges: [Charge], cost: Cost, other: Cost) {
  claim other == cost
    or of_kind(charges.filter(charge => charge.cost != cost), other) == of_kind(charges, other)

  if charges.size > 0 { others_stay(charges[..charges.size - 1], cost, other) }
}

// Divides a quote among a shipment's institutions, in proportion to their estimates for that cost,
// or by insured value if those are all zero.
fn parts_of(quote: Quote, cost: Cost, estimate: Bill, shipment: Shipment) -> List<Charge> {
  claim result.sum(charge => charge.amount) == quote
  claim every charge in result {
    charge.cost == cost and has_crate_from(shipment, charge.lender)
  }

  values = values_by_lender(shipment)
  lenders = values.keys()
  estimates = lenders.map(lender => estimate.amount_for(lender, cost))
  parts = apportion(quote, if estimates.sum() > 0 { estimates } else { values.values() })
  List.filled_by(lenders.size, at => Charge { lender: lenders[at], cost, amount: parts[at] })
}

fn values_by_lender(shipment: Shipment) -> Map<Int, Int> {
  claim every lender, _ in result { has_crate_from(shipment, lender) }

  var values = Map<Int, Int>()
  for crate in shipment.crates { values.get_or_insert(crate.lender, 0) += crate.value() }
  values
}

// The couriers and the arrival are for the shipment as a whole, so they're divided among its
// institutions by insured value. Parts of a unit of money round up.
pub fn estimate_for(shipment: Shipment, city: City) -> Bill {
  claim every charge in result.charges { has_crate_from(shipment, charge.lender) }

  rates = shipment.terms.rates
  couriers = if shipment.value > rates.second_courier_above { 2 } else { 1 }
  each_courier = city.courier_fare + rates.courier_days * rates.courier_per_day

  var charges = List<Charge>()
  for crate in shipment.crates {
    invariant every charge in charges { has_crate_from(shipment, charge.lender) }

    charges.append(crate_charges(crate, city, rates))
  }

  values = values_by_lender(shipment)
  courier_shares = apportion(couriers * each_courier, values.values())
  arrival_shares = apportion(rates.arrival_per_shipment, values.values())
  for at, lender in values.keys() {
    invariant every charge in charges { has_crate_from(shipment, charge.lender) }

    premium = (values[lender] * rates.insurance_percent.units).ceil_div(100_000)
    charges.push(Charge { lender, cost: :insurance, amount: premium })
    charges.push(Charge { lender, cost: :couriers, amount: courier_shares[at] })
    charges.push(Charge { lender, cost: :handling, amount: arrival_shares[at] })
  }

  Bill { couriers, charges }
}

fn crate_charges(crate: Crate, city: City, rates: Rates) -> List<Charge> {
  claim every charge in result { charge.lender == crate.lender }

  lender = crate.lender
  timber = (crate.outside().surface() * rates.crate_per_square_metre).ceil_div(10_000)
  freight = (chargeable_kg(crate) * city.freight_per_kg.units).ceil_div(100)
  permits = crate.pieces.size * city.export_permit + cites_count(crate) * rates.cites_each
  [
    Charge { lender, cost: :crates, amount: rates.crate_each + timber },
    Charge { lender, cost: :freight, amount: freight },
    Charge { lender, cost: :permits, amount: permits },
    Charge { lender, cost: :handling, amount: rates.handling_per_crate },
  ]
}

// Divides an amount in proportion to the weights. What rounding leaves over is carried forward, so
// nothing is lost or charged twice.
fn apportion(amount: Int, weights: [Int]) -> List<Int> {
  require amount >= 0 and weights.all(weight => weight >= 0) and weights.sum() > 0
  claim result.size == weights.size and result.sum() == amount
  claim every share in result { share >= 0 }

  // Each is its exact share, rounded up or down.
  claim every at, share in result {
    (share - 1) * weights.sum() < amount * weights[at] < (share + 1) * weights.sum()
  }

  whole = weights.sum()
  var shares = List<Int>(), carried = 0
  for at, weight in weights {
    invariant 0 <= carried < whole
      and shares.sum() * whole + carried == amount * weights[..at].sum()

    due = i128(amount) * weight + carried
    shares.push(Int(due / whole))
    carried = Int(due % whole)
  }

  shares
}
