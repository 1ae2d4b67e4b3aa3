// The form that books a shipment or changes its booking, and the buttons on its card.
import calls
import editing { Draft }
import widgets/toasts
import ../rules/arrangements { Arrangement, BookingRefusal, arrange, difference, namesake }
import ../rules/bills { Bill, estimate_for }
import ../rules/bookings { Booking }
import ../rules/budget { Consignment }
import ../rules/lenders { Cost }
import ../rules/units { Quote }
import ../store
import ../wording
import ./form_parts { FormDialog }

// The shipment as it was when the form opened. The form outlasts its card, which may go meanwhile.
var subject: Consignment? = none

pub view BookingButtons(consignment: Consignment) {
  name = consignment.name

  <div class="booking-buttons">
    if consignment.shipment.booking is some(booking) {
      <button class="small" aria-label="Change booking of {name}" on.click={@subject = consignment}>
        "Change booking"
      </button>
      <button
        class="small ghost"
        aria-label="Cancel booking of {name}"
        on.click={cancel(booking, name)}
      >
        "Cancel booking"
      </button>
    } else {
      <button class="small" aria-label="Book {name}" on.click={@subject = consignment}>
        "Book"
      </button>
    }
  </div>
}

fn cancel(booking: Booking, name: Str) {
  store.change(it => it.cancel(booking))
  toasts.show("Cancelled the booking of {name}. You can undo that.")
}

pub view BookingEditor() {
  if @subject is some(opened) {
    verb = if opened.shipment.booking is none { "Book" } else { "Change the booking of" }
    <FormDialog title="{verb} {opened.name}" form_id="booking" on.close={@subject = none}>
      <BookingForm opened={opened}/>
    </FormDialog>
  }
}

fn save(opened: Consignment, wanted: Arrangement) {
  var next = copy store.current
  arrange(edit next, opened, wanted) catch refusal { fail error_for(refusal, opened) }
  store.try_change(it => it = copy next) catch refused { fail calls.invalid(refused.reason) }
  toasts.show("Booked {opened.name} for {wording.date(wanted.day)}.", kind: :success)
  @subject = none
}

fn error_for(refusal: BookingRefusal, opened: Consignment) -> calls.CallError {
  match refusal {
    :changed(how) => {
      outcome = if opened.shipment.booking is none { "Nothing was booked" } else { "Not saved" }
      calls.invalid(
        "{outcome}. {opened.name} has changed since this form opened: {how.label}. Close the form, and look at it again."
      )
    }
    :too_early(piece) => calls.invalid(
      "{opened.name} can't leave before {wording.date(piece.release)}, when “{piece.artwork.details.title}” is released.",
      field: "day",
    )
  }
}

// It's none if the shipment has changed, and then the form can't be saved.
fn estimate_today(opened: Consignment) -> Bill? {
  shipment = (try namesake(opened, store.costed)).shipment
  if difference(opened.shipment, shipment) is not none { return none }
  estimate_for(shipment, try store.current.city(shipment.city))
}

view BookingForm(opened: Consignment) {
  // allow(unchecked-edit): `arrange` refuses the form if the booking has changed since it opened.
  var draft = Draft.of(Arrangement.of(opened.shipment))
  live estimate = estimate_today(opened)
  shipment = opened.shipment

  <form id="booking" key="booking" edits={edit @draft} on.submit={save(opened, form)}>
    <p class="muted">
      "{wording.objects(shipment.object_count())} in {wording.crates(shipment.crates.size)}. "
      "A booked shipment keeps its number, its day and its crates, and nothing joins it."
    </p>
    <label>"Leaves on" <input type="date" autofocus value={edit @draft.day}/></label>
    <fieldset>
      <legend>"Quotes ({store.terms.currency.symbol})"</legend>
      <p class="muted">"A blank stays an estimate, at today's rates."</p>
      <div class="quotes">
        <QuoteField cost={:crates} estimate={@estimate} quote={edit @draft.quotes.crates}/>
        <QuoteField cost={:freight} estimate={@estimate} quote={edit @draft.quotes.freight}/>
        <QuoteField cost={:couriers} estimate={@estimate} quote={edit @draft.quotes.couriers}/>
        <QuoteField cost={:insurance} estimate={@estimate} quote={edit @draft.quotes.insurance}/>
        <QuoteField cost={:permits} estimate={@estimate} quote={edit @draft.quotes.permits}/>
        <QuoteField cost={:handling} estimate={@estimate} quote={edit @draft.quotes.handling}/>
      </div>
    </fieldset>
    <footer>
      <button class="primary">
        if shipment.booking is none { "Book" } else { "Save" }
      </button>
      <button type="button" class="ghost" on.click={@subject = none}>"Close"</button>
    </footer>
  </form>
}

view QuoteField(cost: Cost, estimate: Bill?, edit quote: Draft<Quote?>) {
  <label>
    {cost.label}
    <input inputmode="numeric" aria-label={cost.label} value={edit @quote}/>
    if estimate is some(bill) { <small>"Estimate: {store.money(bill.amount(cost))}"</small> }
  </label>
}
