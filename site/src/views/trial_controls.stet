// Two sliders that regroup the shipments as they move. Nothing is saved until it's kept.
import ../rules/budget { Budget }
import ../rules/trials { Trial, least_limit, limits_around, waits_around }
import ../store { money }
import ../wording

pub view TrialControls(trial: Trial, outcome: Budget, on.attempt: Trial, on.put_back) {
  live saved = Trial.saved_in(store.current)
  live least = least_limit(store.planned)
  live limits = limits_around(@saved.limit).filter(limit => limit >= @least)
  live waits = waits_around(@saved.wait)

  <div class="sliders">
    <Slider
      label="Insurer's limit"
      shown={money(trial.limit)}
      stops={@limits.size}
      at={@limits.find(trial.limit) else 0}
      on.move={on.attempt(Trial { ..trial, limit: @limits[value] })}
    />
    <Slider
      label="Longest wait"
      shown={trial.wait.with_noun("day", "days")}
      stops={@waits.size}
      at={@waits.find(trial.wait) else 0}
      on.move={on.attempt(Trial { ..trial, wait: @waits[value] })}
    />
  </div>
  if trial != @saved {
    <div class="outcome">
      <p role="status">{compare(outcome, store.costed)}</p>
      <button class="small primary" on.click={store.change(it => trial.apply(edit it))}>
        "Keep these terms"
      </button>
      <button class="small" on.click={on.put_back()}>"Put back"</button>
    </div>
  }
}

view Slider(label: Str, shown: Str, stops: Int, at: Int, on.move: Int) {
  <label>
    <span>"{label}: " <b>{shown}</b></span>
    <input
      type="range"
      aria-label={label}
      aria-valuetext={shown}
      min="0"
      max={stops - 1}
      value={at}
      on.input={on.move(value)}
    />
  </label>
}

// It gives the number of objects too, since a budget can be cheaper just by leaving some out.
fn compare(tried: Budget, saved: Budget) -> Text {
  (total, before) = (tried.split().total, saved.split().total)
  difference = if total == before {
    "the same"
  } else if total < before {
    "{money(before - total)} less"
  } else {
    "{money(total - before)} more"
  }

  extra = tried.object_count() - saved.object_count()
  change = if extra == 0 { "" } else if extra > 0 { " ({extra} more)" } else { " ({-extra} fewer)" }
  shipments = wording.shipments(tried.consignments().size)
  "On these terms, {wording.objects(tried.object_count())}{change} would go in {shipments} for {money(total)}, which is {difference}."
}
