// The form that adds or changes an object, and shows its crate as it's measured.
import calls
import editing { Draft }
import form_state
import widgets/toasts
import ../rules/artworks { Details, Form }
import ../rules/identities { is_number_repeated }
import ../rules/project { Entry }
import ../rules/terms { Material, Thickness }
import ../store
import ./crate_preview { CratePreview }
import ./form_parts { FormDialog, NameField }

// A new object may be `after` another, and then starts with the same lender, set and release date.
type Subject = new(after: Entry?) | existing(id: Int, entry: Entry)

var subject: Subject? = none

// This keys the form, so that it starts afresh for each object.
var forms_opened = 0

pub fn add_object() { open(:new(none)) }

pub fn edit_object(id: Int) {
  artwork = store.current.artwork(id) else return
  open(:existing(id, store.current.entry(artwork)))
}

fn open(take next: Subject) {
  @subject = next
  @forms_opened += 1
}

pub view ObjectEditor() {
  if @subject is some(subject) {
    title = if subject is :new(_) { "Add an object" } else { "Change this object" }
    <FormDialog title={title} form_id="object" is_wide={true} on.close={@subject = none}>
      <ObjectForm subject={subject}/>
    </FormDialog>
  }
}

// The form follows the saved object, so that a change from another tab isn't overwritten unseen.
fn latest(subject: Subject) -> Entry? {
  :existing(id, when_opened) = subject else return none
  artwork = store.current.artwork(id) else return when_opened
  store.current.entry(artwork)
}

fn booked_foam(subject: Subject) -> Thickness? {
  :existing(id, _) = subject else return none
  booking = try store.current.booking_of(id)
  booking.objects().first_where(packed => packed.id == id)?.foam
}

fn carry_over(edit draft: Draft<Entry?>, last: Entry) {
  draft.institution.set(last.institution)
  draft.city.set(last.city)
  draft.set.set(last.set)
  draft.details.release.set(last.details.release)
}

fn save(subject: Subject, typed: calls.Edit<Entry?>, adds_another: Bool = false) {
  entry = form_state.typed(typed) else return
  store.try_change(it => match subject {
    :existing(id, _) => it.update(id, entry)
    :new(_) => it.add(entry)
  }) catch refused {
    fail calls.invalid("Not saved. {refused.reason}")
  }

  toasts.show("Saved “{entry.details.title}”.", kind: :success)

  // Fragments can share a number, so this isn't refused.
  if is_number_repeated(store.current, entry) {
    toasts.show(
      "Another object at {entry.institution} has the number {entry.details.number}. Each will be crated and insured.",
      kind: :warning,
      duration: 0s,
    )
  }

  if adds_another { open(:new(entry)) } else { @subject = none }
}

view ObjectForm(subject: Subject) {
  live saved = latest(subject)
  var draft = Draft.of(@saved)
    .preset((edit new) => if subject is :new(some(last)) { carry_over(edit new, last) })

  fn fill_in_city(institution: Str) {
    lender = store.current.lenders.first_where(it => it.name == institution) else return
    editing.enter(edit @draft.city, store.current.city_name(lender.city))
  }

  <form id="object" key={@forms_opened} edits={edit @draft} on.submit={save(subject, form)}>
    <div class="fields">
      <label class="span-4">"Title" <input autofocus value={edit @draft.details.title}/></label>
      <label class="span-2">"Accession number" <input value={edit @draft.details.number}/></label>
      <label class="span-4">
        "Institution"
        <NameField
          text={@draft.institution.text()}
          form-part={edit @draft.institution}
          on.input={editing.enter(edit @draft.institution, value)}
          known={Set.of(store.current.lenders.map(it => "{it.name}")).map(it => it)}
          on.pick={fill_in_city(value)}
        />
      </label>
      <label class="span-2">
        "City"
        <NameField
          text={@draft.city.text()}
          form-part={edit @draft.city}
          on.input={editing.enter(edit @draft.city, value)}
          known={store.current.cities.map(it => "{it.name}")}
        />
      </label>
      <DetailFields details={edit @draft.details}/>
      <label class="span-6">
        "Belongs with the set"
        <NameField
          text={@draft.set.text()}
          form-part={edit @draft.set}
          on.input={editing.enter(edit @draft.set, value)}
          placeholder="None"
          known={store.current.set_names().map(it => it)}
        />
      </label>
    </div>
    <CratePreview details={typed_so_far(@draft.details)} booked_foam={booked_foam(subject)}/>
    <footer>
      <button class="primary">"Save"</button>
      if subject is :new(_) {
        <button name="adds_another" value="true">"Save and add another"</button>
      }
      <button type="button" class="ghost" on.click={@subject = none}>"Cancel"</button>
    </footer>
  </form>
}

view DetailFields(edit details: Draft<Details>) {
  <label class="span-2">
    "Form"
    <select value={edit @details.form}>
      for kind in Form.all { <option value={kind.name}>{kind.label}</option> }
    </select>
  </label>
  <label class="span-2">
    "Material"
    <select value={edit @details.material}>
      for material in Material.all { <option value={material.name}>{material.label}</option> }
    </select>
  </label>
  <label class="span-2">
    "Weight (kg)" <input inputmode="decimal" value={edit @details.weight}/>
  </label>
  <label class="span-2">
    "Height (cm)" <input inputmode="decimal" value={edit @details.height}/>
  </label>
  <label class="span-2">
    "Width (cm)" <input inputmode="decimal" value={edit @details.width}/>
  </label>
  <label class="span-2">
    "Depth (cm)" <input inputmode="decimal" value={edit @details.depth}/>
  </label>
  <label class="span-6">
    <input type="checkbox" checked={edit @details.is_flat}/>"Travels lying flat"
  </label>
  <label class="span-3">
    "Agreed value ({store.terms.currency.symbol})"
    <input inputmode="numeric" value={edit @details.value}/>
  </label>
  <label class="span-3">"Release date" <input type="date" value={edit @details.release}/></label>
}

fn typed_so_far(draft: Draft<Details>) -> Details {
  Details {
    title: "This object",
    form: draft.form.value() else :other,
    material: draft.material.value() else :metal,
    height: draft.height.value(),
    width: draft.width.value(),
    depth: draft.depth.value(),
    weight: draft.weight.value(),
    value: draft.value.value(),
    release: draft.release.value(),
    is_flat: draft.is_flat.value() else false,
  }
}
