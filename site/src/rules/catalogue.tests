import ./samples { day, plaque, project_of }

fn problems(text: Str) -> List<Text> {
  _ = read_into(project.empty(), text) catch rejected { return rejected.problems }
  []
}

test "columns are found by heading, in any order, and others are reported" {
  imported = read_into(project.empty(), """
    city,Title,INSTITUTION,Height (cm),Width mm,Value,Release date,Material
    Leeds,"Head, with collar",Mill Museum,43.5,300,"$1,200,000",4 Mar 2027,Ivory
    ,,,,,,,
    """)

  expect (imported.added, imported.updated) == (1, 0) and imported.ignored == ["Width mm"]
  expect imported.project.artworks[0].details == Details {
    title: "Head, with collar",
    material: :ivory,
    height: 43.5,
    value: 1_200_000,
    release: day("2027-03-04"),
  }
}

test "a list that's written reads back the same, and reading it again adds nothing" {
  made = project_of([
    plaque("=A", set: "Pair"),
    plaque("B", value: none, city: "Ghent"),
    plaque("B", city: "Ghent"),
  ])
  expect read_into(project.empty(), write(made)).project == made
  expect read_into(made, write(made)) == Imported { project: made, updated: 3 }
}

test "an update leaves alone what its row doesn't give" {
  before = project_of([plaque("A", set: "Pair")])
  after = read_into(before, "Title,Institution,City,Value,Set\na,mill museum,Leeds,7,\n").project
  expect after == project_of([plaque("a", value: 7, set: "Pair")])
}

test "every mistake is listed, with its row" {
  expect problems("") == ["The file is empty."]
  expect problems("Title,City,title")
    == ["There's more than one “Title” column.", "There's no “Institution” column."]

  expect problems("Title,Institution,City,Release date,Value\nA,M,L,3/4/2027,0\nB,,L\nC,M,L,,1,200")
    == [
      "Row 2: Release date is “3/4/2027”, but should be a date such as 2027-03-04 or 4 March 2027.",
      "Row 2: Value is “0”, but should be a whole amount in the budget's currency.",
      "Row 3: it needs an institution.",
      "Row 4: it has more cells than there are columns.",
    ]
}

test "no text makes it panic" (text: Text) {
  _ = problems("Title,Institution,City,Value,Release date\n{text}")
}
