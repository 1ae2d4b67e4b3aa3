// The button that reads objects from a spreadsheet, and the report if it can't.
import icons { Icon }
import uploads
import widgets/dialog
import widgets/toasts
import ../import_messages { message_for }
import ../rules/spreadsheet/columns { Column }
import ../rules/spreadsheet/importing
import ../store
import ../wording

// Any more problems or rows than this are only counted.
const most_shown = 12

pub view SpreadsheetImport() {
  var problems = List<Text>()

  action read(file: File) {
    queue if running

    text = await Files.read_text(file) else {
      @problems = ["It can't be read as text. In Excel, save it as “CSV UTF-8”."]
      return
    }

    imported = importing.read_into(store.current, text) catch refusal {
      @problems =
        wording.sentences_up_to(most_shown, refusal.problems, it => message_for(it, store.current))
      return
    }

    store.change(it => it = copy imported.project)
    toasts.show(
      "Added {wording.objects(imported.added)}, and updated {imported.updated}.",
      kind: :success,
    )
    if not imported.ignored.is_empty() {
      toasts.show(
        "These columns weren't used: {wording.listed(imported.ignored)}.",
        kind: :warning,
        duration: 0s,
      )
    }

    if not imported.namesakes.is_empty() {
      toasts.show(about_namesakes(imported.namesakes), kind: :warning, duration: 0s)
    }
  }

  <uploads.FileButton
    accept=".csv,text/csv"
    multiple={false}
    on.files={for file in value { read(file) }}
  >
    <Icon name={icons.upload}/>"Import CSV"
  </uploads.FileButton>
  if not @problems.is_empty() {
    <Problems problems={@problems} on.close={@problems = []}/>
  }
}

fn about_namesakes(rows: [Int]) -> Text {
  numbers = wording.listed_up_to(most_shown, rows, row => "{row}")
  "These rows repeat a title, with no number to tell the two apart, and were added as other objects: {numbers}."
}

view Problems(problems: List<Text>, on.close) {
  <dialog.Dialog aria-label="Nothing was imported" on.close={on.close()}>
    <div class="stack">
      <h2>"Nothing was imported"</h2>
      <ul>
        for at, problem in problems key at { <li>{problem}</li> }
      </ul>
      <p class="muted">
        "The columns are {wording.listed(Column.all.map(column => "{column.heading}"))}. "
        "Export CSV gives a file that has them all."
      </p>
      <button class="primary" on.click={on.close()}>"Close"</button>
    </div>
  </dialog.Dialog>
}
