// A lane for each city, which shows objects being released and then leaving together.
import icons { Icon }
import ../rules/budget { Budget, CityBudget }
import ../wording
import ./calendar_layout { Axis, Departure }

pub view Timeline(budget: Budget) {
  axis = Axis.covering(budget) else return

  <div class="timeline">
    <div class="months" aria-hidden="true">
      for tick in axis.ticks() {
        <div class="tick" style.left="{tick.position}%"><span>{tick.label}</span></div>
      }
    </div>
    for city in budget.cities key city.city.id { <Lane city={city} axis={axis}/> }
  </div>
  <p class="legend muted">
    <span><i class="release"></i>"Objects are released"</span>
    <span><i class="departure"></i>"A shipment leaves for Benin City"</span>
  </p>
}

view Lane(city: CityBudget, axis: Axis) {
  <div class="lane">
    <p><b>{city.city.name}</b><small>{wording.objects(city.object_count())}</small></p>
    <div>
      for at, row in axis.rows(city) key at {
        <div class="track">
          for departure in row {
            <Journey departure={departure} city={city.city.id} axis={axis}/>
          }
        </div>
      }
    </div>
  </div>
}

view Journey(departure: Departure, city: Int, axis: Axis) {
  (from, to) = (axis.position(departure.releases[0]), axis.position(departure.day))
  names = wording.listed(departure.consignments.map(it => it.name))
  description = "{names}, leaving {wording.date(departure.day)}"

  <span class="wait" style.left="{from}%" style.width="{to - from}%"></span>
  for day in departure.releases key day {
    <i
      class="release"
      style.left="{axis.position(day)}%"
      data-tip="Released {wording.date(day)}"
    ></i>
  }
  <a
    class="departure"
    href="#shipment-{city}-{departure.first}"
    style.left="{to}%"
    aria-label={description}
    data-tip={description}
  >
    <Icon name={icons.plane}/>
    if departure.consignments.size > 1 { <b>"×{departure.consignments.size}"</b> }
  </a>
}
