import ./samples { plaque, project_of }

test "institutions, cities and sets are matched whatever their case and spacing" {
  made = project_of([
    plaque("A", set: "Pillar"),
    plaque(" B ", set: " pillar", institution: "mill museum ", city: "LEEDS"),
    plaque("C", city: "Ghent"),
  ])

  expect made.cities.map(city => "{city.name}") == ["Leeds", "Ghent"]
  expect made.artworks.map(artwork => artwork.lender) == [1, 1, 2]
  expect made.artworks.map(artwork => artwork.set else "-") == ["Pillar", "Pillar", "-"]
  expect made.artworks[1].details.title == "B"
}

test "objects are marked together, parted, changed and removed by their ids" {
  var made = project_of([plaque("A"), plaque("B"), plaque("C")])
  made.mark_together([1, 3], "Pair")
  expect made.artworks.map(artwork => artwork.set else "-") == ["Pair", "-", "Pair"]
  made.mark_together([1], " ")
  made.update(2, plaque("D", set: "pair"))
  made.remove([3])
  expect made.artworks.map(it => "{it.details.title} {it.set else "-"}") == ["A -", "D Pair"]
}

type Choice = Int where 0 <= it <= 3

test "a set is said to be broken up just when marking would separate two of its objects" (
  drawn: List<(Choice, Bool)>,
  chosen: Choice,
) {
  objects = drawn[..min(drawn.size, 8)]
  before = project_of(objects.map(((set, _)) => plaque("A", set: ["", "X", "Y", "Z"][set])))
  ticked = before.artworks.filter(it => objects[it.id - 1].1).map(it => it.id)
  name = ["New", "x", "Y ", "Z"][chosen]
  var after = copy before
  after.mark_together(ticked, name)

  var separated = Set<Text>()
  for a, first in before.artworks {
    for b, second in before.artworks {
      set = first.set else continue
      if second.set == set and after.artworks[a].set != after.artworks[b].set { separated.add(set) }
    }
  }

  expect before.sets_broken_by(ticked, name) == separated
}

test "saving an object that has been removed brings it back" {
  var made = project_of([plaque("A")])
  made.update(7, plaque("B"))
  expect made.artworks.map(artwork => artwork.id) == [1, 2]
}

test "a project reads back as it was saved" (entries: List<Entry>, terms: Terms) {
  made = Project { ..project_of(entries), terms }
  expect from_json(json.encode(made)) == made
}

// What a file might hold, which no Project can.
data Unchecked is Json { cities: List<City>, lenders: List<Lender>, artworks: List<Artwork> }

fn is_read(file: Unchecked) -> Bool { from_json(json.encode(file)) is not none }

test "a file whose parts don't match up isn't read" {
  made = project_of([plaque("A")])
  sound = Unchecked { cities: made.cities, lenders: made.lenders, artworks: made.artworks }
  expect is_read(sound)
  expect not is_read(Unchecked { ..sound, lenders: [] })
  expect not is_read(Unchecked { ..sound, cities: [] })
  expect not is_read(Unchecked { ..sound, artworks: made.artworks + made.artworks })
  expect not is_read(Unchecked { ..sound, lenders: made.lenders + made.lenders })
  expect not is_read(Unchecked { ..sound, cities: made.cities + [City { id: 1, name: "Ghent" }] })
  expect not is_read(Unchecked { ..sound, cities: made.cities + [City { id: 2, name: "LEEDS" }] })
  expect not is_read(Unchecked { ..sound, artworks: [Artwork { ..made.artworks[0], id: 1 << 50 }] })
  expect from_json(`{"name": "some other file"}`) is none
}

test "a change to a city or an institution can't cut it off from its objects" {
  var made = project_of([plaque("A"), plaque("B", city: "Ghent")])
  made.change_city(2, it => it = City { id: 1, name: "Gent" })
  made.change_lender(2, it => it = Lender { id: 1, name: "Abbey", city: 7 })
  expect made.artworks.map(artwork => made.entry(artwork))
    == [plaque("A"), plaque("B", institution: "Abbey", city: "Gent")]
}
