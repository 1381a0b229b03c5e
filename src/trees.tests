import ./samples { row }

test "a tree takes the first variety that's given for it" {
  var tree = Tree.found(:marked, row(2019, 30))
  tree.add(row(2020, 60, "X"))
  tree.add(row(2021, none, "Y"))
  expect tree.variety == Name("X")
  expect tree.last_seen() == 2021
  expect tree.last_measure() == Measure { year: 2020, girth: 60 }
}

test "a tree is judged by its age until it has been measured" {
  var tree = Tree.planted(Planting { variety: none, year: 2000 }, first_row_year: 2019)
  expect tree.last_seen() == 2000
  expect tree.has_outgrown(Measure { year: 2019, girth: 100 })
  expect not tree.has_outgrown(Measure { year: 2019, girth: 200 })

  tree.add(row(2019, 400))
  tree.add(row(2020, 350))
  expect tree.has_outgrown(Measure { year: 2021, girth: 290 })
  expect not tree.has_outgrown(Measure { year: 2021, girth: 300 })
}
