// The insurer's limit is for any one aircraft. The page can't know the flights, so it takes any
// shipments that leave one city on one day to be ones that could be booked together.
import time { Date }
import ./budget { Consignment }

// The shipments that leave a city on a day, when they're too valuable to share an aircraft.
pub data CrowdedDay { city: Int, day: Date, names: List<Text>, value: Int }

spec fn leaving(consignments: [Consignment], city: Int, day: Date) -> [Consignment] {
  consignments.filter(it => it.shipment.city == city and it.shipment.leaves == day)
}

spec fn value_leaving(consignments: [Consignment], city: Int, day: Date) -> Int {
  leaving(consignments, city, day).sum(it => it.shipment.value)
}

// It names all the shipments of its city and day, and gives their value, which is over the limit.
spec fn CrowdedDay.is_true_of(self, consignments: [Consignment], limit: Int) -> Bool {
  @names == leaving(consignments, @city, @day).map(it => it.name)
    and @value == value_leaving(consignments, @city, @day)
    and @value > limit
}

pub fn crowded_days(consignments: [Consignment], limit: Int) -> List<CrowdedDay> {
  claim every crowded in result { crowded.is_true_of(consignments, limit) }

  // Each city and day that's over the limit is there once, and no other is.
  claim every it in consignments {
    (city, day) = (it.shipment.city, it.shipment.leaves)
    result.count(crowded => crowded.city == city and crowded.day == day)
      == Int(value_leaving(consignments, city, day) > limit)
  }

  // If each shipment is within the limit by itself, there's always another to fly apart from.
  claim if limit >= 0 and consignments.all(it => it.shipment.value <= limit) {
    every crowded in result { crowded.names.size >= 2 }
  }

  var found = List<CrowdedDay>()
  departures = Set.of(consignments.map(it => (it.shipment.city, it.shipment.leaves)))
  for (city, day) in departures {
    invariant every from: Int {
      every on: Date {
        is_done = departures.has((from, on)) and not _rest.has((from, on))
        found.count(crowded => crowded.city == from and crowded.day == on)
          == Int(is_done and value_leaving(consignments, from, on) > limit)
      }
    }

    together = consignments.filter(it => it.shipment.city == city and it.shipment.leaves == day)
    value = together.sum(it => it.shipment.value)
    if value > limit {
      found.push(CrowdedDay { city, day, names: together.map(it => it.name), value })
    }
  }

  found
}

// The names of the shipments that this one mustn't share an aircraft with.
pub fn apart_from(consignment: Consignment, days: [CrowdedDay]) -> List<Text> {
  shipment = consignment.shipment
  crowded =
    days.first_where(it => it.city == shipment.city and it.day == shipment.leaves) else return []
  crowded.names.filter(name => name != consignment.name)
}

// What a card says, given the days that were found for the same shipments.
pub proof fn marked_just_when_over(consignments: [Consignment], limit: Int, one: Consignment) {
  require consignments.has(one)

  spec (city, day) = (one.shipment.city, one.shipment.leaves)
  claim every name: Text {
    apart_from(one, crowded_days(consignments, limit)).has(name)
      == (value_leaving(consignments, city, day) > limit
        and name != one.name
        and leaving(consignments, city, day).any(other => other.name == name))
  }
}
