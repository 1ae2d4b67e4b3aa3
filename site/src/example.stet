// What a first visit shows. The kinds of object are real, but the institutions, the numbers and the
// agreements are all invented.
import ./rules/lenders { Agreement, City }
import ./rules/project { Project }
import ./rules/spreadsheet/importing
import ./rules/units { Fee, Rate }

pub const example_title = "An example, with invented lenders and figures"

const objects: Str = embed "example.csv"

// Every tab has to give the example the same ids, and they mustn't be an older budget's 1, 2, 3.
const id_seed = 1897

// This isn't a constant, since the prover can't show that a constant's names aren't blank.
pub fn example() -> Project {
  imported = importing.read_into(project.empty(), objects) catch _ { panic("example.csv is wrong") }
  var made = copy imported.project
  made.title = example_title
  made.terms.naira_per_unit = 1500
  for city in imported.project.cities { made.change_city(city.id, it => it = quoted(city)) }
  for lender in imported.project.lenders {
    made.change_lender(lender.id, it => it.agreement = agreement_with(lender.name))
  }

  made.with_new_ids(id_seed)
}

// Whether it's the example in all but its objects' ids.
pub fn is_untouched(entered: Project) -> Bool { entered.with_new_ids(id_seed) == example() }

fn quoted(city: City) -> City {
  (freight_per_kg, courier_fare, export_permit): (Rate, Fee, Fee) = match city.name {
    "London" => (8.5, 2200, 90)
    "Berlin" => (9.25, 2400, 140)
    "Leiden" => (8.75, 2100, 110)
    else => (13.5, 3600, 160)
  }

  City { ..city, freight_per_kg, courier_fare, export_permit, is_quoted: true }
}

table agreement_with(institution: Str) -> Agreement {
  "Thameside Museum"       => Agreement { crates: 100, insurance: 50, permits: 100 }
  "Museum am Spreeufer"    => Agreement { crates: 100, freight: 100, couriers: 100, insurance: 100, permits: 100 }
  "Rijnoever Museum"       => Agreement { crates: 100, freight: 100, couriers: 100, insurance: 100, permits: 100, handling: 100 }
  "Back Bay Museum of Art" => Agreement { crates: 100, freight: 50, couriers: 50 }
  else                     => Agreement {}
}
