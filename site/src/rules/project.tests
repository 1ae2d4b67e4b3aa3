import ./samples { plaque, project_of }

test "institutions, cities and sets are matched whatever their case and spacing" {
  made = project_of([
    plaque("A", set: "Pillar"),
    plaque(" B ", set: " pillar", institution: "mill museum ", city: "LEEDS"),
    plaque("C", city: "Ghent"),
  ])

  expect made.cities.map(city => "{city.name}") == ["Leeds", "Ghent"]
  expect made.artworks.map(artwork => artwork.lender) == [1, 1, 2]
  expect made.artworks.map(artwork => artwork.set else "-") == ["Pillar", "Pillar", "-"]
  expect made.artworks[1].details.title == "B"
}

test "objects are marked together, parted, changed and removed by their ids" {
  var made = project_of([plaque("A"), plaque("B"), plaque("C")])
  made.mark_together([1, 3], "Pair")
  expect made.artworks.map(artwork => artwork.set else "-") == ["Pair", "-", "Pair"]
  made.mark_together([1], " ")
  made.update(2, plaque("D", set: "pair"))
  made.remove([3])
  expect made.artworks.map(it => "{it.details.title} {it.set else "-"}") == ["A -", "D Pair"]
}

test "saving an object that has been removed brings it back" {
  var made = project_of([plaque("A")])
  made.update(7, plaque("B"))
  expect made.artworks.map(artwork => artwork.id) == [1, 2]
}

test "a project reads back as it was saved" (entries: List<Entry>, terms: Terms) {
  made = Project { ..project_of(entries), terms }
  expect from_json(json.encode(made)) == made
}

test "a file whose parts don't match up isn't read" {
  made = project_of([plaque("A")])
  expect from_json(json.encode(Project { ..made, lenders: [] })) is none
  expect from_json(json.encode(Project { ..made, cities: [] })) is none
  expect from_json(json.encode(Project { ..made, artworks: made.artworks + made.artworks })) is none
  twins = made.cities + [City { id: 2, name: "LEEDS" }]
  expect from_json(json.encode(Project { ..made, cities: twins })) is none
  expect from_json(`{"name": "some other file"}`) is none
}
