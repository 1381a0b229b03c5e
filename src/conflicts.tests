import ./samples

// Has a word for each row. That's its spot, or ! if it's astray, or ? if it's unsure. The other
// spots are skipped if every row is placed.
fn fit_of(words: Str, spot_count: Int) -> Fit {
  places: List<Place> = words.words().map(word => match word {
    "!" => :withheld(:out_of_step)
    "?" => :withheld(:unsure_position)
    else => :at(word.to_int() else panic("it's a spot"))
  })

  is_whole = places.all(place => place is :at(_))
  Fit {
    places,
    skipped: List
      .filled_by(spot_count, spot => spot)
      .filter(spot => is_whole and not places.has(:at(spot))),
  }
}

// Returns each conflict's spots and lead. Each year has a sheet's words, and then those of two
// fits.
fn leads(picture: Str, years: [(Str, Str, Str)]) -> List<(List<Int>, Int)> {
  spots = samples.plot(picture).spots
  written = List.filled_by(years.size, at => samples.sheet(Year(2010 + at), years[at].0))
  first = years.map(year => fit_of(year.1, spots.size))
  second = years.map(year => fit_of(year.2, spots.size))
  found = find(spots, written, first, second).map(conflict => (conflict.spots, conflict.lead))

  // It makes no difference which fit is given first.
  expect find(spots, written, second, first).map(conflict => (conflict.spots, -conflict.lead))
    == found
  found
}

test "fits that only differ in what they're unsure of have no conflict" {
  expect leads("AAA", [("A30 A50", "0 1", "0 ?"), ("A31 A51", "? ?", "0 2")]).is_empty()
}

test "each part of a plot is weighed by itself, over all of its years" {
  // The first fit has the right spot for the 31, and the second for the 81.
  found = leads("AAAAA", [
    ("A30 A50 A60 A70 A80", "0 1 2 3 4", "0 1 2 3 4"),
    ("A31 A61 A81", "0 2 3", "1 2 4"),
    ("A32 A62 A82", "0 2 3", "1 2 4"),
  ])
  expect found == [([0, 1], 28), ([3, 4], -26)]
}

test "each sheet that a fit blames counts the same, however many rows it has" {
  expect leads("AAA", [("A50 A30 A70", "0 1 2", "! ! !"), ("A31 A51 A71", "! ! 2", "0 1 2")])
    == [([0, 1, 2], 0)]
  expect leads("AA", [
    ("A50 A30", "0 1", "! !"),
    ("A31 A51", "! !", "0 1"),
    ("A32 A52", "! !", "0 1"),
  ]) == [([0, 1], -30)]
}

test "a few stray rows don't outvote a sheet that doesn't fit at all" {
  whole = List.filled_by(40, spot => "{spot}").join(" ")
  stray = ("A ".repeat(40), "! ! " + whole[4..], whole)
  years = [("A ".repeat(40), whole, "! ".repeat(40)), stray, stray]
  expect leads("A".repeat(40), years.map(year => (year.0[..], year.1[..], year.2[..])))[0].1
    == 30 - 6 - 6
}

test "the map's varieties break a tie between two sheets, unless chance could explain them" {
  expect leads("AB", [("B A", "0 1", "! !"), ("A B", "! !", "0 1")]) == [([0, 1], -30)]
  expect leads("AB", [("B B", "0 1", "! !"), ("A B", "! !", "0 1")]) == [([0, 1], 0)]
}
