import ../drawing/silhouettes { Thumbnail }
import ../replacing
import ../rules/artworks { Details }
import ./object_editor { add_object }
import ./spreadsheet_import { SpreadsheetImport }

// What shows in place of the shipments, until there's an object.
pub view Welcome() {
  <section class="welcome panel">
    <div class="row" aria-hidden="true">
      <Thumbnail details={Details { title: "Head", form: :head, height: 40, width: 26 }}/>
      <Thumbnail
        details={Details {
          title: "Leopard",
          form: :animal,
          material: :ivory,
          height: 47,
          width: 82,
        }}
      />
      <Thumbnail details={Details { title: "Plaque", form: :plaque }}/>
    </div>
    <h2>"Who is coming home?"</h2>
    <p class="muted">
      "Add each object with its measurements, its agreed value and its release date. "
      "The crates, the shipments and the budget follow from those."
    </p>
    <div class="row">
      <button class="primary" on.click={add_object()}>"Add an object"</button>
      <SpreadsheetImport/>
      <button on.click={replacing.show_example()}>"See an example"</button>
    </div>
  </section>
}
