// An object, as the team has recorded it. Any of its details may not be known yet.
import json { Json }
import ./terms { Material }
import ./units { Day, Length, Name, Value, Weight }

// This only decides how an object is drawn.
pub table Form | label: Str {
  plaque       | "Plaque"
  head         | "Head"
  figure       | "Figure"
  animal       | "Animal"
  bird         | "Bird"
  tusk         | "Tusk"
  pendant      | "Pendant or mask"
  bell         | "Bell"
  staff        | "Staff or sword"
  other        | "Other"
}

pub Form is Json

pub data Details is Json {
  title: Name,
  number: Text = "",
  form: Form = :other,
  material: Material = :metal,
  height: Length? = none,
  width: Length? = none,
  depth: Length? = none,
  weight: Weight? = none,
  value: Value? = none,
  release: Day? = none,
  // It travels with its smallest measurement vertical. The measurements above stay as recorded.
  is_flat: Bool = false,
}

// Objects that name the same set belong together.
pub data Artwork is Json { key id: Int, lender: Int, set: Text? = none, details: Details }

pub table Gap  | label: Str {
  measurements | "measurements"
  weight       | "weight"
  value        | "agreed value"
  release      | "release date"
}

// Returns what still has to be found out before the object can be planned for.
pub fn Details.gaps(self) -> List<Gap> {
  claim result.is_empty() == not @has_gaps()

  var gaps = List<Gap>()
  if @height is none or @width is none or @depth is none { gaps.push(:measurements) }
  if @weight is none { gaps.push(:weight) }
  if @value is none { gaps.push(:value) }
  if @release is none { gaps.push(:release) }
  gaps
}

pub fn Details.has_gaps(self) -> Bool {
  @height is none
    or @width is none
    or @depth is none
    or @weight is none
    or @value is none
    or @release is none
}
