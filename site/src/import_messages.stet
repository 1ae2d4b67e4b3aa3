// The sentences that say why a file wasn't imported.
import ./explanations { why_refused }
import ./rules/artworks { Artwork }
import ./rules/project { Project }
import ./rules/spreadsheet/problems { Fault, Problem }

// The project is the one that the file was to go into.
pub fn message_for(problem: Problem, project: Project) -> Text {
  sentence = sentence_for(problem.fault, project)
  if problem.row is some(number) { "Row {number}: {sentence}" } else { sentence }
}

const maybe_cut_short = "The file may have been cut short."

fn sentence_for(fault: Fault, project: Project) -> Text {
  match fault {
    :not_csv(error) => {
      hint = if error.kind is :unclosed_quote { " {maybe_cut_short}" } else { "" }
      "This isn't a CSV file that can be read: {error}.{hint}"
    }
    :empty_file => "The file is empty."
    :repeated_column(column) => "There's more than one “{column.heading}” column."
    :missing_column(column) => "There's no “{column.heading}” column."
    :cut_short => "it has fewer cells than there are columns, and the file ends there with no line break. {maybe_cut_short}"
    :extra_cells => "it has more cells than there are columns."
    :blank_cell(column) => "it needs {column.wanted}."
    :unreadable_cell(column, text) => "{column.heading} is “{text}”, but should be {column.wanted}."
    :no_material => "it needs a material, which decides its padding and its permits."
    :unclear_object(has_number) => {
      shared = if has_number { "number" } else { "title" }
      "its {shared} is repeated, so it isn't clear which object it's for. Give each a number of its own, on the page and in the file."
    }
    :remeasures_unnumbered(known) => {
      advice = if booked_in(known, project) is some(name) {
        "It's booked in {name}, so they can't change."
      } else {
        "If it's the same object, correct it on the page."
      }

      "it has no number, and would change the measurements of “{known.details.title}”. {advice} If it's another, add it with a number."
    }
    :retitles_and_remeasures(known) => {
      first = booked_in(known, project).map(name => "cancel the booking of {name} and ") else ""
      "it would change both the title and the measurements of “{known.details.title}”, which has its number. If it's the same object, {first}correct it on the page. If it's another, give it its own number."
    }
    :repeats_number(other) => "it has the same institution and number as row {other}."
    :listed_elsewhere(known) => "“{known.details.title}” is already in the budget with that number, at {known.institution} in {known.city}. If it's the same object, put that institution and city in the row. If it's another, add it on the page."
    :breaks_booking(obstacle) => why_refused(obstacle.value, project)
  }
}

// The name of the booking that has this object, if any has.
fn booked_in(artwork: Artwork, project: Project) -> Text? {
  project.booking_of(artwork.id).map(booking => project.booking_name(booking))
}
