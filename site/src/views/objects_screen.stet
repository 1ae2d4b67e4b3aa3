// The list of objects, where they're added, changed and marked as belonging together.
import fields
import icons { Icon }
import time { Date }
import extra/data_table { DataTable, column }
import widgets/toasts
import ../downloads
import ../drawing/silhouettes { Thumbnail }
import ../rules/artworks { Artwork, Details }
import ../rules/units { Name }
import ../store { money }
import ../wording { plain }
import ./object_editor { add_object, edit_object }
import ./set_dialog { SetDialog }
import ./spreadsheet_import { SpreadsheetImport }

data ObjectRow {
  id: Int,
  title: Text,
  details: Details,
  institution: Text,
  city: Text,
  set: Text,
  release: Date?,
  shipment: Text,
}

pub ObjectRow is fields.Fields

pub view ObjectsScreen() {
  live columns = [
    column("title", "Object", cell_class: "wrap", also_shows: ["details.number"]),
    column("institution", "Lender", filter: true, cell_class: "wrap", also_shows: ["city"]),
    column("details.height", "H × W × D, weight", searchable: false),
    column("details.value", "Agreed value", numeric: true),
    column("release", "Released"),
    column("set", "Belongs with", cell_class: "wrap"),
    column("shipment", "Shipment", filter: true),
  ]

  live whereabouts = store.costed.whereabouts()
  live rows = store.current.artworks.map(artwork => row_for(artwork, @whereabouts))
  live table = data_table.table(@rows, row => "{row.id}", @columns, selectable: true)
  live ticked = @table.selected_rows().map(row => row.id)
  live ticked_set = @table.selected_rows().filter_map(row => Name.of(row.set)).first()
  var is_naming = false

  fn put_ticked_in(set: Str) {
    ids = copy @ticked
    store.change(project => project.mark_together(ids, set))
    @table.clear_selection()
    @is_naming = false
  }

  fn remove_ticked() {
    ids = copy @ticked
    store.try_change(project => project.remove(ids)) catch refused {
      return store.show_refusal(refused)
    }

    @table.clear_selection()
    toasts.show("Removed {wording.objects(ids.size)}. You can undo that.")
  }

  <header class="screen-header">
    <hgroup>
      <h2>"Objects"</h2>
      <p>"Tick the ones that belong together, and they'll be kept in one shipment."</p>
    </hgroup>
    <SpreadsheetImport/>
    <button on.click={downloads.objects()}><Icon name={icons.download}/>"Export CSV"</button>
    <button class="primary" on.click={add_object()}>
      <Icon name={icons.plus}/>"Add an object"
    </button>
  </header>
  <div class="panel">
    <DataTable table={@table} label="Objects" empty="There are no objects yet.">
      view cell(row, field) { <Cell row={row} field={field}/> }
      view buttons() {
        <button disabled={@ticked.is_empty()} on.click={@is_naming = true}>
          <Icon name={icons.link}/>"Belong together"
        </button>
        <button disabled={@ticked_set is none} on.click={put_ticked_in("")}>
          "Take out of set"
        </button>
        <button disabled={@ticked.is_empty()} on.click={remove_ticked()}>"Remove"</button>
      }
    </DataTable>
  </div>
  if @is_naming {
    <SetDialog
      ids={@ticked}
      suggested={@ticked_set}
      on.named={put_ticked_in(value)}
      on.close={@is_naming = false}
    />
  }
}

fn row_for(artwork: Artwork, whereabouts: Map<Int, Text>) -> ObjectRow {
  entry = store.current.entry(artwork)
  ObjectRow {
    id: artwork.id,
    title: entry.details.title,
    details: entry.details,
    institution: entry.institution,
    city: entry.city,
    set: entry.set,
    release: entry.details.release,
    shipment: whereabouts.get(artwork.id) else unresolved,
  }
}

const unresolved = "Unresolved"

view Cell(row: ObjectRow, field: Str) {
  details = row.details

  match field {
    "title" => <div class="object">
      <Thumbnail details={details}/>
      <div>
        <button class="link" on.click={edit_object(row.id)}>{row.title}</button>
        <small>{details.number}</small>
      </div>
    </div>
    "institution" => <div>{row.institution}<small>{row.city}</small></div>
    "details.height" => <Measurements details={details}/>
    "details.value" => if details.value is some(value) { {money(value)} } else { <Missing/> }
    "release" => if row.release is some(day) { {wording.date(day)} } else { <Missing/> }
    "set" => if not row.set.is_empty() { <span class="set-tag">{row.set}</span> }
    else => <span
      class.badge={row.shipment == unresolved}
      class.danger={row.shipment == unresolved}
    >
      {row.shipment}
    </span>
  }
}

view Measurements(details: Details) {
  sides = [details.height, details.width, details.depth].map(
    side => side.map(it => plain("{it}")) else "?"
  )

  <div>
    "{sides.join(" × ")} cm"
    <small>"{details.weight.map(it => plain("{it}")) else "?"} kg"</small>
    if details.is_flat { <span class="badge">"Lying flat"</span> }
  </div>
}

view Missing() { <em class="warning">"not yet"</em> }
