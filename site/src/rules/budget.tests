import ./lenders { Agreement }
import ./plan { make }
import ./project { Entry }
import ./samples { plaque, project_of, sized, weighing }
import ./terms { Limits, Material, Rates, Terms }
import ./units { Day, Length, Value, Weight }

fn budget_of(entered: Project) -> Budget { budget_for(entered, make(entered)) }

fn amounts(entries: [Entry]) -> List<Int> {
  budget = budget_of(project_of(entries))
  Cost.all.map(cost => budget.split_of(cost).total)
}

test "one plaque's costs are as worked out by hand" {
  // The crate has 1.1896 m² of timber and weighs 22 kg, and a courier stays for four days.
  expect amounts([plaque("A")]) == [250 + 167, 22 * 9, 2500 + 4 * 220, 350, 120, 160 + 2400]
}

test "a bulky crate is charged by its volume" {
  // It's a cube of one metre, which weighs 87 kg.
  expect amounts([sized(plaque("A"), 74, 84, 84)])[1] == 167 * 9
}

test "a second courier goes with anything above the threshold" {
  expect amounts([plaque("A", value: 4_000_000)])[2] == 3380
  expect amounts([plaque("A", value: 4_000_001)])[2] == 6760
}

test "each object needs a permit, and ivory needs a certificate too" {
  var tusk = plaque("Tusk")
  tusk.details.material = :ivory
  expect amounts([plaque("A"), plaque("B"), tusk])[4] == 3 * 120 + 180
}

test "institutions share a courier by value, and each bears only what it agreed to" {
  var entered = project_of([plaque("A"), plaque("B", value: 300_000, institution: "Other")])
  entered.change_lender(1, it => it.agreement = Agreement { crates: 50, couriers: 100 })
  [city] = budget_of(entered).cities else panic("there's one city")
  expect city.accounts[0].lines.map(line => line.split.total) == [417, 198, 845, 350, 120, 760]
  expect city.accounts[0].lines.map(line => line.split.lender) == [208, 0, 845, 0, 0, 0]
  expect city.accounts[1].lines.map(line => line.split.home) == [417, 198, 2535, 1050, 120, 1960]
  expect (city.split().total, city.split().lender, city.split().home) == (8970, 1053, 7917)
}

test "the largest values and rates don't overflow" {
  var entered =
    project_of([plaque("A", value: 999_999_999_999), plaque("B", value: 1, institution: "Other")])

  entered.terms = Terms {
    limits: Limits { value: 1_000_000_000_000 },
    rates: Rates { insurance_percent: 100, courier_days: 3650, courier_per_day: 1_000_000_000 },
  }

  expect budget_of(entered).split_of(:insurance).total == 1_000_000_000_000
  expect budget_of(entered).split_of(:couriers).total == 7_300_000_005_000
}

// An object with every detail, since one that's generated nearly always has some missing.
data Complete {
  sides: (Length, Length, Length),
  weight: Weight,
  value: Value,
  release: Day,
  material: Material,
  is_in_set: Bool,
}

test "any objects can be planned and costed, on any terms" (
  objects: List<Complete>,
  terms: Terms,
  is_roomy: Bool,
) {
  var entered = project_of(objects.map(it => {
    var entry = plaque("A", value: it.value, set: if it.is_in_set { "Set" } else { "" })
    (entry.details.release, entry.details.material) = (it.release, it.material)
    weighing(sized(entry, it.sides.0, it.sides.1, it.sides.2), it.weight)
  }))

  entered.terms = terms
  if is_roomy {
    entered.terms.limits = Limits {
      value: 1_000_000_000_000,
      crate_length: 3000,
      crate_width: 3000,
      crate_height: 3000,
      crate_weight: 200_000,
      shipment_weight: 200_000,
      shipment_volume: 1000,
    }
  }

  plan = make(entered)
  budget = budget_for(entered, plan)
  expect budget.object_count() + plan.unresolved.size == objects.size
  expect Cost.all.sum(cost => budget.split_of(cost).total) == budget.split().total
}

type Place = Int where 0 <= it <= 3

test "the institutions' accounts add up to the shipments' bills" (
  places: List<(Place, u16)>,
  rates: Rates,
  agreement: Agreement,
) {
  var entered = project_of(
    places.map(
      ((place, value)) => plaque(
        "A",
        value: Int(value) * 70 + 1,
        institution: if place % 2 == 0 { "Mill Museum" } else { "Other" },
        city: if place < 2 { "Leeds" } else { "Ghent" },
      )
    )
  )

  entered.terms.rates = rates
  for id in 1..=4 {
    entered.change_lender(id, it => it.agreement = copy agreement)
  }

  budget = budget_of(entered)
  expect budget.split().total == budget.consignments().sum(it => it.bill.total())
  expect budget.cities.sum(city => city.object_count()) == places.size
}
