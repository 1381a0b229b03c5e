// Years that disagree with each other.
import server/scenarios
import ../main { with_tool }
import ../samples { map_of }
import ./runs { printed, run_on, saved_lines, sheets_of, walked_from_the_left }

// The words for a year of one variety, with these girths and the same pods on every tree.
fn measured(girths: Str, pods: Int) -> Text {
  girths.words().map(girth => "A,{girth},{pods}").join(" ")
}

// Four years of three rows of five, from 2010. In one, the second tree was missed and written last.
fn sheets_with_a_blunder(plot: Str, bad_year: Int, pods: Int) -> Text {
  girths = [30, 45, 60, 35, 50, 65, 40, 55, 32, 47, 62, 37, 52, 67, 42]
  var text = ""
  for year in 2010..2014 {
    var route = List.filled_by(girths.size, spot => spot)
    if year == bad_year { route.push(route.remove(1)) }
    for at, spot in route {
      variety = ["A", "B", "C"][spot / 5]
      text.add("{plot},{year},{at + 1},{variety},{girths[spot] + year - 2010},{pods},\n")
    }
  }

  text
}

test "a blunder on the first sheet holds back only that sheet, as one on the last does"
    with scenarios {
  with_tool(() => {
    map = ["East", "West"].map(plot => map_of(plot, "AAAAA BBBBB CCCCC", planted: 1995)).join("")
    sheets = sheets_with_a_blunder("East", 2010, 5) + sheets_with_a_blunder("West", 2013, 7)
    known = ["East", "West"].flat_map(plot => List.filled_by(4, age => "{plot},{2010 + age}"))
    expect printed(run_on(map, sheets, walks: walked_from_the_left(known))) == """
      East 2010: held back, as no walking pattern fits it
      East 2011: top-left-rows-straight, 0 gaps skipped
      East 2012: top-left-rows-straight, 0 gaps skipped
      East 2013: top-left-rows-straight, 0 gaps skipped
      West 2010: top-left-rows-straight, 0 gaps skipped
      West 2011: top-left-rows-straight, 0 gaps skipped
      West 2012: top-left-rows-straight, 0 gaps skipped
      West 2013: held back, as no walking pattern fits it
      trees: 30 on the map + 0 new = 30
      rows: 90 placed + 30 withheld = 120
      pods: 540 placed + 180 withheld = 720

      """
  })
}

test "two years that contradict each other both lose those rows, unless a third sides with one"
    with scenarios {
  with_tool(() => {
    girths = [
      "30 40 50 60 80 70 90 100 110 120",
      "31 41 51 61 71 81 91 101 111 121",
      "32 42 52 62 72 82 92 102 112 122",
    ]
    sheets = sheets_of("East", 2019, [measured(girths[0], 1), measured(girths[1], 10)])
      + sheets_of("West", 2019, List.filled_by(3, age => measured(girths[age], 100 << age)))
    map = ["East", "West"].map(plot => map_of(plot, "AAAAAAAAAA", planted: 1980)).join("")
    expect printed(run_on(map, sheets, walks: walked_from_the_left(["East,", "West,"]))) == """
      East 2019: top-left-rows-straight, 0 gaps skipped
      East 2020: top-left-rows-straight, 0 gaps skipped
      West 2019: top-left-rows-straight, 0 gaps skipped
      West 2020: top-left-rows-straight, 0 gaps skipped
      West 2021: top-left-rows-straight, 0 gaps skipped
      trees: 20 on the map + 0 new = 20
      rows: 44 placed + 6 withheld = 50
      pods: 6888 placed + 222 withheld = 7110

      """
    expect saved_lines("withheld.csv", "out_of_step").size == 6
  })
}

test "later years don't outvote clear girths by agreeing with each other" with scenarios {
  with_tool(() => {
    // Position 4 died after 2010, and the gap at 9 was planted. Positions 2 and 10 died after 2012.
    years = [
      ("44 34 52 48 46 41 36 58 31", "1 2 3 4 5 6 7 8 10"),
      ("46 36 53 47 42 38 60 4 32", "1 2 3 5 6 7 8 9 10"),
      ("47 38 54 49 44 39 61 7 34", "1 2 3 5 6 7 8 9 10"),
      ("48 56 50 46 40 62 10", "1 3 5 6 7 8 9"),
    ]

    var sheets = "", truths = List<Text>()
    for age, (girths, positions) in years {
      sheets.add(sheets_of("E", 2010 + age, [measured(girths, 5)]))
      truths.extend(positions.words().map(position => "E-r1-p{position}"))
    }

    map = map_of("E", "AAAAAAAA.A", planted: 1995)
    expect printed(run_on(map, sheets, walks: "E,,top-left-rows-straight")) == """
      E 2010: top-left-rows-straight, 1 gap skipped
      E 2011: top-left-rows-straight, 1 gap skipped
      E 2012: top-left-rows-straight, 1 gap skipped
      E 2013: top-left-rows-straight, 3 gaps skipped
      trees: 9 on the map + 1 new = 10
      rows: 34 placed + 0 withheld = 34
      pods: 170 placed + 0 withheld = 170

      """
    for harvest in saved_lines("harvests.csv") {
      line = harvest.cut_last(',').1?.to_int() else panic("a harvest ends with its line")
      expect harvest.starts_with("{truths[line - 2]},")
        or harvest.starts_with("{truths[line - 2]}-")
    }

    expect saved_lines("harvests.csv", "E-r1-p8,").map(harvest => "{harvest[..19]}") == [
      "E-r1-p8,2010,5,58.0", "E-r1-p8,2011,5,60.0", "E-r1-p8,2012,5,61.0", "E-r1-p8,2013,5,62.0",
    ]
  })
}
