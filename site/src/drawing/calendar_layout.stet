// Where things go on the timeline. A position is a percentage of its width.
import time { Date, days_between }
import ../rules/budget { Budget, CityBudget, Consignment }
import ../wording

const most_ticks = 12

// This much room is left after a departure, for its marker.
const marker_room = 7.0

// The timeline covers whole months.
pub type Axis { start: Date, months: Int, days: Int }

pub data Tick { key at: Int, position: F64, label: Text }

// The shipments that leave one city on one day, and the days on which their objects are released.
pub data Departure {
  key first: Int,
  day: Date,
  consignments: List<Consignment>,
  releases: List<Date>,
}

// Returns none if nothing is being shipped.
pub fn Axis.covering(budget: Budget) -> Axis? {
  all = budget.cities.flat_map(city => departures(city))
  start = (try all.map(departure => departure.releases[0]).min()).with_day(1)
  last = try all.map(departure => departure.day).max()
  months = (last.year - start.year) * 12 + last.month - start.month + 1
  Axis { start, months, days: days_between(start, try start.plus_months(months)) }
}

pub fn Axis.position(self, day: Date) -> F64 { F64(days_between(@start, day)) * 100.0 / F64(@days) }

pub fn Axis.ticks(self) -> List<Tick> {
  step = [1, 2, 3, 6].first_where(months => months * most_ticks >= @months)
    else @months.ceil_div(most_ticks * 12) * 12

  var ticks = List<Tick>(), year = 0
  for at in 0..@months by step {
    day = @start.plus_months(at) else break
    month = wording.short_month(day.month)
    label = if day.year == year { month } else { "{month} {day.year}" }
    ticks.push(Tick { at, position: @position(day), label })
    year = day.year
  }

  ticks
}

// Puts a city's departures in as few rows as it can without any overlapping.
pub fn Axis.rows(self, city: CityBudget) -> List<List<Departure>> {
  var rows = List<List<Departure>>()
  for departure in departures(city) {
    start = @position(departure.releases[0])
    free = rows.find_where(row => @position(row[row.size - 1].day) + marker_room <= start)
    if free is some(at) { rows[at].push(departure) } else { rows.push([departure]) }
  }

  rows
}

fn departures(city: CityBudget) -> List<Departure> {
  var by_day = Map<Date, List<Consignment>>()
  for consignment in city.consignments {
    by_day.get_or_insert(consignment.shipment.leaves, []).push(consignment)
  }

  by_day.map((day, consignments) => {
    releases = Set.of(consignments.flat_map(it => it.shipment.pieces().map(piece => piece.release)))
    Departure {
      first: consignments[0].number,
      day,
      consignments,
      releases: releases.map(it => it).sorted(),
    }
  })
}
