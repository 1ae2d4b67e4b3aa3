// What someone should know before they rely on the figures.
import locale
import ../replacing
import ../rules/units { Day }
import ../store
import ../unsaved

pub view Notices() {
  var today = locale.local_date(Clock.now())

  if store.has_save_failed {
    <p class="alert danger" role="alert">
      "This browser couldn't keep your changes. Save them to a file."
    </p>
  }
  if store.is_unreadable {
    <p class="alert warning" role="alert">
      "The budget that this browser kept can't be read. Open a saved file, if you have one."
    </p>
  }
  for field, message in unsaved.left_behind key field {
    <p class="alert danger" role="alert">
      <span class="unsaved">{message}</span>
      <button class="link" aria-label="Dismiss {field}" on.click={unsaved.dismiss(field)}>
        "Dismiss"
      </button>
    </p>
  }
  if replacing.is_example {
    <p class="hint">
      <span><b>"This is an example. "</b>"Its museums, values and agreements are invented."</span>
      <button class="link" on.click={replacing.start_afresh()}>"Start your own budget"</button>
    </p>
  } else if @today is some(date) and Day.of(date) is some(day) {
    <PastDepartures today={day}/>
  }
}

// An object that was released long ago would otherwise be planned to leave long ago. A booked
// shipment isn't counted, since planning from today wouldn't move it.
view PastDepartures(today: Day) {
  count = store.planned.shipments.count(it => it.booking is none and it.leaves < today)

  if count == 0 { return }

  <p class="hint">
    <span>"The plan has {count.with_noun("shipment", "shipments")} leaving before today."</span>
    <button class="link" on.click={store.change(it => it.terms.timing.not_before = today)}>
      "Plan from today"
    </button>
  </p>
}
