// The budget, by lending city and then by institution, with who bears each cost.
import ./bills { Bill, bill_for }
import ./crates { Crate }
import ./lenders { City, Cost, Lender }
import ./plan { Plan }
import ./project { Project }
import ./shipments { Shipment }
import ./units { Percent }

// A cost, divided between the institution and the team at home.
pub type Split { pub readonly total: Int, pub readonly lender: Int, pub readonly home: Int }
  claim @lender + @home == @total and @lender >= 0 and @home >= 0

pub fn Split.of_share(total: Int, agreed: Percent) -> Split {
  require total >= 0
  claim result.total == total

  // An institution is never asked for more than it agreed to, nor let off a whole unit of it.
  claim total * agreed - 100 < result.lender * 100 <= total * agreed

  lender = total * agreed / 100
  Split { total, lender, home: total - lender }
}

pub fn add_up(splits: [Split]) -> Split {
  claim result.total == splits.sum(split => split.total)
  claim result.lender == splits.sum(split => split.lender)

  var sum = Split { total: 0, lender: 0, home: 0 }
  for split in splits {
    sum = Split {
      total: sum.total + split.total,
      lender: sum.lender + split.lender,
      home: sum.home + split.home,
    }
  }

  sum
}

// A shipment with its name, such as "Leeds 2", and its bill.
pub data Consignment { key name: Text, number: Int, shipment: Shipment, bill: Bill }

pub data Line { key cost: Cost, split: Split }

// One institution's part of a city's budget. It has a line for every kind of cost, in their order.
pub data Account { lender: Lender, crates: List<Crate>, shipments: Int, lines: List<Line> }

pub data CityBudget { city: City, consignments: List<Consignment>, accounts: List<Account> }

// A city or an institution is left out if it has nothing to ship.
pub data Budget { cities: List<CityBudget> }

pub fn Account.split(self) -> Split { add_up(@lines.map(line => line.split)) }

pub fn Account.split_of(self, cost: Cost) -> Split { @lines[Int(cost)].split }

pub fn CityBudget.split(self) -> Split { add_up(@accounts.map(account => account.split())) }

pub fn CityBudget.object_count(self) -> Int { @consignments.sum(it => it.shipment.object_count()) }

pub fn Budget.split(self) -> Split { add_up(@cities.map(city => city.split())) }

pub fn Budget.object_count(self) -> Int { @cities.sum(city => city.object_count()) }

pub fn Budget.consignments(self) -> List<Consignment> {
  @cities.flat_map(city => city.consignments).sorted_by(it => it.shipment.leaves)
}

pub fn Budget.split_of(self, cost: Cost) -> Split {
  add_up(@cities.flat_map(city => city.accounts.map(account => account.split_of(cost))))
}

pub fn budget_for(project: Project, plan: Plan) -> Budget {
  var cities = project.cities.map(city => city_budget(city, project.lenders, plan))
  cities.retain(city => not city.consignments.is_empty())
  cities.sort_by(it => it.consignments[0].shipment.leaves)
  Budget { cities }
}

fn city_budget(city: City, lenders: [Lender], plan: Plan) -> CityBudget {
  var consignments = List<Consignment>()
  for shipment in plan.shipments {
    if shipment.city != city.id { continue }
    number = consignments.size + 1
    name = "{city.name} {number}"
    consignments.push(Consignment { name, number, shipment, bill: bill_for(shipment, city) })
  }

  var accounts =
    lenders.filter(lender => lender.city == city.id).map(lender => account(lender, consignments))
  accounts.retain(it => not it.crates.is_empty())
  CityBudget { city, consignments, accounts }
}

// The agreed share is taken of each kind of cost as a whole, so that it's only rounded once.
fn account(lender: Lender, consignments: [Consignment]) -> Account {
  charges =
    consignments.flat_map(it => it.bill.charges.filter(charge => charge.lender == lender.id))
  lines = Cost.all.map(cost => {
    total = charges.filter(charge => charge.cost == cost).sum(charge => charge.amount)
    Line { cost, split: Split.of_share(total, lender.agreement.share(cost)) }
  })

  Account {
    lender,
    crates: consignments.flat_map(
      it => it.shipment.crates.filter(crate => crate.lender == lender.id)
    ),
    shipments: consignments.count(it => it.shipment.crates.any(crate => crate.lender == lender.id)),
    lines,
  }
}

// The name of the shipment that each object is in, by the object's id.
pub fn Budget.whereabouts(self) -> Map<Int, Text> {
  var names = Map<Int, Text>()
  for city in @cities {
    for consignment in city.consignments {
      for piece in consignment.shipment.pieces() { names[piece.artwork.id] = consignment.name }
    }
  }

  names
}

// It's none if the institution has nothing to ship.
pub fn Budget.account_of(self, lender: Lender) -> Account? {
  city = try @cities.first_where(it => it.city.id == lender.city)
  city.accounts.first_where(it => it.lender.id == lender.id)
}
