// The budget, by lending city and then by institution, with who bears each cost.
import ./bills { Bill, Charge, bill_for, has_crate_from }
import ./crates { Crate }
import ./lenders { City, Cost, Lender }
import ./plan { Plan }
import ./project { Project, are_distinct }
import ./shipments { Shipment }
import ./units { Percent }

part proofs/budget

// A cost, divided between the institution and the team at home.
pub type Split { pub readonly total: Int, pub readonly lender: Int, pub readonly home: Int }
  claim @lender + @home == @total and @lender >= 0 and @home >= 0

pub fn Split.of_share(total: Int, agreed: Percent) -> Split {
  require total >= 0
  claim result.total == total

  // An institution is never asked for more than it agreed to, nor let off a whole unit of it.
  claim total * agreed - 100 < result.lender * 100 <= total * agreed

  lender = total * agreed / 100
  Split { total, lender, home: total - lender }
}

pub fn add_up(splits: [Split]) -> Split {
  claim result.total == splits.sum(split => split.total)
  claim result.lender == splits.sum(split => split.lender)

  var sum = Split { total: 0, lender: 0, home: 0 }
  for split in splits {
    sum = Split {
      total: sum.total + split.total,
      lender: sum.lender + split.lender,
      home: sum.home + split.home,
    }
  }

  sum
}

// A shipment with its name, such as "Leeds 2", and its bill.
pub data Consignment { key name: Text, number: Int, shipment: Shipment, bill: Bill }

pub data Line { key cost: Cost, split: Split }

// One institution's part of a city's budget. It has a line for every kind of cost, in their order.
pub data Account { lender: Lender, crates: List<Crate>, lines: List<Line> }

pub data CityBudget { city: City, consignments: List<Consignment>, accounts: List<Account> }

// A city or an institution is left out if it has nothing to ship.
pub data Budget { cities: List<CityBudget> }

pub fn Account.split(self) -> Split {
  claim result.total == @total() and result.lender == @borne()

  add_up(@lines.map(line => line.split))
}

pub fn Account.split_of(self, cost: Cost) -> Split { @lines[Int(cost)].split }

pub fn CityBudget.split(self) -> Split {
  claim result.total == @total() and result.lender == @borne()

  add_up(@accounts.map(account => account.split()))
}

pub fn CityBudget.object_count(self) -> Int { @consignments.sum(it => it.shipment.object_count()) }

pub fn Budget.split(self) -> Split {
  claim result.total == @cities.sum(city => city.total())
  claim result.lender == @cities.sum(city => city.borne())

  add_up(@cities.map(city => city.split()))
}

pub fn Budget.object_count(self) -> Int { @cities.sum(city => city.object_count()) }

pub fn Budget.consignments(self) -> List<Consignment> {
  claim is_permutation(result, @cities.flat_map(city => city.consignments))

  @cities.flat_map(city => city.consignments).sorted_by(it => it.shipment.leaves)
}

pub fn Budget.split_of(self, cost: Cost) -> Split {
  add_up(@cities.flat_map(city => city.accounts.map(account => account.split_of(cost))))
}

// What these shipments' bills come to.
spec fn billed(consignments: [Consignment]) -> Int {
  consignments.sum(it => it.bill.charges.sum(charge => charge.amount))
}

spec fn charges_in(consignments: [Consignment]) -> [Charge] {
  consignments.flat_map(it => it.bill.charges)
}

// What they charge for one institution's objects.
spec fn billed_to(consignments: [Consignment], lender: Int) -> Int {
  charges_in(consignments).sum(charge => if charge.lender == lender { charge.amount } else { 0 })
}

// What they charge it for one kind of cost.
spec fn billed_for(consignments: [Consignment], lender: Int, cost: Cost) -> Int {
  charges_in(consignments)
    .filter(charge => charge.lender == lender)
    .filter(charge => charge.cost == cost)
    .sum(charge => charge.amount)
}

spec fn Account.total(self) -> Int { @lines.sum(line => line.split.total) }

spec fn Account.borne(self) -> Int { @lines.sum(line => line.split.lender) }

spec fn CityBudget.borne(self) -> Int { @accounts.sum(account => account.borne()) }

spec fn CityBudget.total(self) -> Int { @accounts.sum(account => account.total()) }

// Each line is what the bills charge this institution for that cost, and it bears the percentage
// that it agreed to for that cost, rounded down.
spec fn Account.is_drawn_from(self, consignments: [Consignment]) -> Bool {
  @lines.size == Cost.all.size and every at, line in @lines {
    line.cost == Cost.all[at]
      and line.split.total == billed_for(consignments, @lender.id, line.cost)
      and line.split.lender == line.split.total * @lender.agreement.share(line.cost) / 100
  }
}

// Its shipments leave from this city and are priced at its rates, and its accounts are those of its
// own institutions.
spec fn CityBudget.is_drawn_from(self, lenders: [Lender]) -> Bool {
  (every it in @consignments {
    it.shipment.city == @city.id and it.bill == bill_for(it.shipment, @city)
  })
    and every account in @accounts {
      lenders.has(account.lender)
        and account.lender.city == @city.id
        and account.is_drawn_from(@consignments)
    }
}

// A booked shipment has its booking's number, and no other has that of a booking in its city.
spec fn Consignment.is_numbered_around(self, plan: Plan) -> Bool {
  if @shipment.booking is some(booking) { return @number == booking.number }
  every other in plan.shipments {
    if other.booking is some(booking) { not booking.is_at(@shipment.city, @number) }
  }
}

// `make` claims that its plan is sent by the project's lenders, so these all hold of that plan.
pub fn budget_for(project: Project, plan: Plan) -> Budget {
  claim every city in result.cities {
    project.cities.has(city.city) and city.is_drawn_from(project.lenders)
  }

  claim every city in result.cities {
    every it in city.consignments { it.is_numbered_around(plan) }
  }

  // Each shipment is billed once, and nothing else is.
  claim if plan.is_sent_by(project.lenders) {
    every shipment: Shipment {
      result.cities.sum(city => city.consignments.count(it => it.shipment == shipment))
        == plan.shipments.count(other => other == shipment)
    }
  }

  // The accounts add up to the bills, in each city and in all, so no charge is lost or repeated.
  claim if plan.is_sent_by(project.lenders) {
    (every city in result.cities { city.total() == billed(city.consignments) })
      and result.cities.sum(city => city.total())
        == result.cities.sum(city => billed(city.consignments))
  }

  var cities = project.cities.map(city => city_budget(city, project.lenders, plan))
  prove every shipment: Shipment {
    if plan.is_sent_by(project.lenders) {
      cities.sum(city => city.consignments.count(it => it.shipment == shipment))
        == plan.shipments.count(other => other == shipment)
    }
  } by {
    spec copies = plan.shipments.count(other => other == shipment)
    prove cities.sum(city => city.consignments.count(it => it.shipment == shipment))
      == project.cities.sum(city => if city.id == shipment.city { copies } else { 0 })
    prove if plan.shipments.has(shipment) {
      project.lenders.any(
        lender => lender.id == shipment.crates[0].lender and lender.city == shipment.city
      )
    }

    picks_one(project.cities, city => city.id, shipment.city, copies)
  }

  cities.retain(city => not city.consignments.is_empty())
  cities.sort_by(it => it.consignments[0].shipment.leaves)
  Budget { cities }
}

fn city_budget(city: City, lenders: [Lender], plan: Plan) -> CityBudget {
  proved require are_distinct(lenders.map(lender => lender.id))
  claim result.city == city and result.is_drawn_from(lenders)
  claim every it in result.consignments { it.is_numbered_around(plan) }
  claim every shipment: Shipment {
    result.consignments.count(it => it.shipment == shipment)
      == if shipment.city == city.id { plan.shipments.count(other => other == shipment) } else { 0 }
  }

  claim if plan.is_sent_by(lenders) { result.total() == billed(result.consignments) }

  booked =
    Set.of(plan.shipments.filter(it => it.city == city.id).filter_map(it => it.booking?.number))
  prove every other in plan.shipments {
    if other.booking is some(booking) and booking.city == city.id { booked.has(booking.number) }
  }

  var consignments = List<Consignment>(), last_planned = 0
  for shipment in plan.shipments {
    invariant every it in consignments {
      plan.shipments.has(it.shipment)
        and it.shipment.city == city.id
        and every charge in it.bill.charges { has_crate_from(it.shipment, charge.lender) }
    }

    if shipment.city != city.id { continue }
    if shipment.booking is none { last_planned = next_free(last_planned, booked) }
    number = shipment.booking?.number else last_planned
    name = "{city.name} {number}"
    consignments.push(Consignment { name, number, shipment, bill: bill_for(shipment, city) })
  }

  consignments.sort_by(it => (it.shipment.leaves, it.number))
  local = lenders.filter(lender => lender.city == city.id)
  var accounts = local.map(lender => account(lender, consignments))
  prove every charge in charges_in(consignments) {
    any it in consignments { has_crate_from(it.shipment, charge.lender) }
  }

  prove if plan.is_sent_by(lenders) {
    local.sum(lender => billed_to(consignments, lender.id)) == billed(consignments)
  } by {
    prove every charge in charges_in(consignments) {
      local.any(lender => lender.id == charge.lender)
    }

    lenders_add_up(local, consignments)
  }

  prove accounts.sum(it => it.total()) == local.sum(lender => billed_to(consignments, lender.id))
  prove every it in accounts {
    if it.crates.is_empty() { it.total() == 0 }
  } by {
    prove every charge in charges_in(consignments) { charge.lender != it.lender.id }
  }

  accounts.retain(it => not it.crates.is_empty())
  CityBudget { city, consignments, accounts }
}

// The lowest number after this one that isn't taken.
fn next_free(after: Int, taken: Set<Int>) -> Int {
  claim result > after and not taken.has(result)
  claim every skipped in after + 1..result { taken.has(skipped) }

  var number = after + 1
  while taken.has(number) { number += 1 }
  number
}

// The agreed share is taken of each kind of cost as a whole, so that it's only rounded once.
fn account(lender: Lender, consignments: [Consignment]) -> Account {
  claim result.lender == lender and result.is_drawn_from(consignments)
  claim result.total() == billed_to(consignments, lender.id)
  claim every it in consignments {
    if has_crate_from(it.shipment, lender.id) { not result.crates.is_empty() }
  }

  charges =
    consignments.flat_map(it => it.bill.charges).filter(charge => charge.lender == lender.id)
  prove charges == charges_in(consignments).filter(charge => charge.lender == lender.id)
  lines = Cost.all.map(cost => line_for(cost, charges, lender))
  crates =
    consignments.flat_map(it => it.shipment.crates.filter(crate => crate.lender == lender.id))
  prove every it in consignments {
    if has_crate_from(it.shipment, lender.id) {
      it.shipment.crates.filter(crate => crate.lender == lender.id).size > 0
    }
  }

  proof costs_add_up(charges)
  prove lines.sum(line => line.split.total) == charges.sum(charge => charge.amount)
  Account { lender, crates, lines }
}

fn line_for(cost: Cost, charges: [Charge], lender: Lender) -> Line {
  total = charges.filter(charge => charge.cost == cost).sum(charge => charge.amount)
  Line { cost, split: Split.of_share(total, lender.agreement.share(cost)) }
}

// How much of these charges is quoted. It's none if no quote covers any, since a quote may be zero.
pub fn quoted_in(consignments: [Consignment], is_counted: fn(Charge) -> Bool) -> Int? {
  var quoted: Int? = none
  for it in consignments {
    for charge in it.bill.charges {
      if it.shipment.is_quoted(charge.cost) and is_counted(charge) {
        quoted = (quoted else 0) + charge.amount
      }
    }
  }

  quoted
}

// The name of the shipment that each object is in, by the object's id.
pub fn Budget.whereabouts(self) -> Map<Int, Text> {
  var names = Map<Int, Text>()
  for city in @cities {
    for consignment in city.consignments {
      for piece in consignment.shipment.pieces() { names[piece.artwork.id] = consignment.name }
    }
  }

  names
}

// It's none if the institution has nothing to ship.
pub fn Budget.account_of(self, lender: Lender) -> Account? {
  city = try @cities.first_where(it => it.city.id == lender.city)
  city.accounts.first_where(it => it.lender.id == lender.id)
}
