import random
import ./bookings { Quotes }
import ./plan { make }
import ./project { Entry }
import ./samples { assorted_set, booked, consignment_named, plaque, project_of, sized }
import ./terms { Material }
import ./units { Fee, Name, Value }

fn rounded_up(amount: i128, divisor: Int) -> Int { Int((amount + divisor - 1) / divisor) }

// What an institution's own crates cost, worked out apart from bills.stet.
fn plain_price(crates: [Crate], cost: Cost, city: City, rates: Rates) -> Int {
  var price = 0, value = 0
  for crate in crates {
    (width, depth, height) =
      (crate.inside.width + 6, crate.inside.depth + 6, crate.inside.height + 16)
    area = 2 * (width * depth + width * height + depth * height)
    kilograms = max(crate.weight(), rounded_up(width * depth * height, 6000))
    ivories = crate.pieces.count(piece => piece.artwork.details.material == :ivory)
    for piece in crate.pieces { value += piece.value }
    price += match cost {
      :crates => rates.crate_each + rounded_up(i128(area) * rates.crate_per_square_metre, 10_000)
      :freight => rounded_up(i128(kilograms) * city.freight_per_kg.units, 100)
      :permits => crate.pieces.size * city.export_permit + ivories * rates.cites_each
      :handling => rates.handling_per_crate
      :couriers | :insurance => 0
    }
  }

  if cost != :insurance { return price }
  rounded_up(i128(value) * rates.insurance_percent.units, 100_000)
}

// What's charged once for the shipment, and divided among its institutions.
fn plain_shared_price(value: Int, cost: Cost, city: City, rates: Rates) -> Int {
  courier = city.courier_fare + rates.courier_days * rates.courier_per_day
  match cost {
    :couriers => if value <= rates.second_courier_above { courier } else { 2 * courier }
    :handling => rates.arrival_per_shipment
    else => 0
  }
}

// Light and heavy objects of every material, from three institutions.
fn mixed_entries(edit rng: random.Rng) -> List<Entry> {
  var entries = assorted_set(9, edit rng)
  for edit entry in entries {
    entry.set = ""
    entry.institution = rng.choice([Name("Mill"), "Abbey", "Castle"]) else panic("there are three")
    entry.details.material = Material.all[rng.below(Material.all.size)]
    entry.details.value = Value.of(1 + rng.below(2_000_000))
    if rng.below(4) == 0 { entry = sized(entry, 90, 120, 80) }
  }

  entries
}

test "a bill agrees with a plain pricing, whatever the rates" (
  seed: u32,
  city: City,
  rates: Rates,
) {
  var rng = random.new(seed)
  var entered = project_of(mixed_entries(edit rng))
  entered.terms.rates = rates
  for shipment in make(entered).shipments {
    bill = bill_for(shipment, city)
    for cost in Cost.all {
      shared = plain_shared_price(shipment.value, cost, city, rates)
      var parts = 0
      for lender in entered.lenders {
        own = shipment.crates.filter(crate => crate.lender == lender.id)
        charges = bill.charges.filter(charge => charge.lender == lender.id and charge.cost == cost)
        portion = charges.sum(charge => charge.amount) - plain_price(own, cost, city, rates)

        // Its part is in proportion to its insured value, to within one unit of money.
        exact = i128(shared) * own.sum(crate => crate.value())
        expect (i128(portion) * shipment.value - exact).abs() < shipment.value
        parts += portion
      }

      expect parts == shared
    }
  }
}

test "a quote is divided by the estimates, or else by value, and a blank stays an estimate" (
  seed: u32,
  quotes: Quotes,
  rates: Rates,
  is_free: Bool,
) {
  var rng = random.new(seed)
  var entered = booked(project_of(mixed_entries(edit rng)), "Leeds 1", "2027-03-01", quotes: quotes)

  // Only ivory then costs anything in permits, so some estimates are zero, and at times all are.
  entered.terms.rates = if is_free { Rates { ..rates, insurance_percent: 0 } } else { rates }
  if is_free { entered.change_city(1, it => it.export_permit = 0) }
  consignment = consignment_named(entered, "Leeds 1")
  (shipment, bill) = (consignment.shipment, consignment.bill)
  estimate = estimate_for(shipment, entered.cities[0])
  given = [
    quotes.crates,
    quotes.freight,
    quotes.couriers,
    quotes.insurance,
    quotes.permits,
    quotes.handling,
  ]

  for at, cost in Cost.all {
    expect bill.amount(cost) == (given[at] else estimate.amount(cost))
    for lender in entered.lenders {
      (part, estimated) = (charged(bill, lender.id, cost), charged(estimate, lender.id, cost))
      quote = given[at] else {
        expect part == estimated
        continue
      }

      value = shipment.crates.filter(crate => crate.lender == lender.id).sum(crate => crate.value())
      (own, whole) = if estimate.amount(cost) == 0 {
        (value, shipment.value)
      } else {
        (estimated, estimate.amount(cost))
      }

      expect Int(i128(quote) * own / whole) <= part <= rounded_up(i128(quote) * own, whole)
    }
  }
}

fn charged(bill: Bill, lender: Int, cost: Cost) -> Int {
  bill.charges.sum(it => if it.lender == lender and it.cost == cost { it.amount } else { 0 })
}

test "an institution whose estimate is zero bears none of a quote, unless all are zero" {
  var tusk = plaque("Tusk", value: 300_000, institution: "Other")
  tusk.details.material = :ivory
  var entered = booked(project_of([plaque("A"), tusk]), "Leeds 1", "2027-03-01", quotes: Quotes {
    permits: 1000,
  })

  entered.change_city(1, it => it.export_permit = 0)
  (certificate, parts): (Fee, List<Int>) = each((180, [0, 1000]), (0, [250, 750]))
  entered.terms.rates.cites_each = certificate
  bill = consignment_named(entered, "Leeds 1").bill
  expect [charged(bill, 1, :permits), charged(bill, 2, :permits)] == parts
}
