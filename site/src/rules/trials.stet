// Other terms to try, for the two that most decide how objects are grouped.
import ./plan { Plan }
import ./project { Project }
import ./units { Days, Value }

pub data Trial { limit: Value, wait: Days }

pub fn Trial.saved_in(project: Project) -> Trial {
  Trial { limit: project.terms.limits.value, wait: project.terms.timing.longest_wait }
}

pub fn Trial.apply(self, edit project: Project) {
  project.terms.limits.value = @limit
  project.terms.timing.longest_wait = @wait
}

// No insurer's limit below this can be tried, since it would put a booked shipment over.
pub fn least_limit(plan: Plan) -> Int {
  claim every shipment in plan.shipments { shipment.booking is none or shipment.value <= result }

  plan.shipments.filter(it => it.booking is not none).map(it => it.value).max() else 0
}

// Returns round numbers from a fifth of the limit to five times it, and the limit itself.
pub fn limits_around(limit: Value) -> List<Value> {
  var limits: List<Value> = [limit]
  for power in 0..12 {
    for tenths in [10, 15, 20, 25, 30, 40, 50, 60, 70, 80] {
      round = Value.of(tenths * 10.pow(power)) else continue
      if limit <= round * 5 and round <= limit * 5 and round != limit { limits.push(round) }
    }
  }

  limits.sorted()
}

pub fn waits_around(wait: Days) -> List<Days> {
  var waits: List<Days> = [0, 7, 14, 30, 45, 60, 90, 120, 180, 270, 365, 730]
  if not waits.has(wait) { waits.push(wait) }
  waits.sorted()
}

expect limits_around(420)
  == [100, 150, 200, 250, 300, 400, 420, 500, 600, 700, 800, 1000, 1500, 2000]

expect limits_around(1) == [1]
expect waits_around(10)[..4] == [0, 7, 10, 14]
