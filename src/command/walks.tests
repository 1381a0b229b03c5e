// How a sheet was walked: gaps, blunders, snakes that meet an empty row, and the walks file.
import server/scenarios { read_file }
import ../main { with_tool }
import ../samples { map_of }
import ./runs { failure, printed, run_on, saved_lines, sheets_of, unmeasured, walked_from_the_left }

test "a number that was left out shows which tree was skipped" with scenarios {
  with_tool(() => {
    map = map_of("East", "ABBBC") + map_of("West", "ABBBC")
    sheets = sheets_of("East", 2019, ["A,,1 B,,1 - B,,1 C,,1"])
      + sheets_of("West", 2019, ["A,,10 B,,10 B,,10 C,,10"])
    expect printed(run_on(map, sheets, walks: walked_from_the_left([",2019"]))) == """
      East 2019: top-left-rows-straight, 1 gap skipped
      West 2019: top-left-rows-straight, 0 gaps skipped
      trees: 10 on the map + 0 new = 10
      rows: 6 placed + 2 withheld = 8
      pods: 24 placed + 20 withheld = 44

      """
    expect saved_lines("gaps.csv") == ["East,1,3,2019,skipped,,,"]
    expect saved_lines("withheld.csv", "unsure_position,West").size == 2
  })
}

test "a line that was walked backward is withheld, with two rows on each side" with scenarios {
  with_tool(() => {
    words = "ABCDEFGHLKJIMNOPQRST".char_list().map(letter => "{letter},,5").join(" ")
    (map, sheets) = (map_of("East", "ABCD EFGH IJKL MNOP QRST"), sheets_of("East", 2019, [words]))
    expect printed(run_on(map, sheets, walks: walked_from_the_left(["East,"]))) == """
      East 2019: top-left-rows-straight, 0 gaps skipped
      trees: 20 on the map + 0 new = 20
      rows: 12 placed + 8 withheld = 20
      pods: 60 placed + 40 withheld = 100

      """
    expect saved_lines("withheld.csv", "out_of_step").map(line => "{line.split(',').list()[5]}")
      == ["G", "H", "L", "K", "J", "I", "M", "N"]
  })
}

test "a snake may turn at an empty row in one year, and pass it by in another" with scenarios {
  with_tool(() => {
    passing = """
      A,41,1 B,48,2 C,55,3 D,31,4 E,38,5
      J,46,6 I,39,7 H,32,8 G,56,9 F,49,10
      K,53,11 L,60,12 M,36,13 N,43,14 O,50,15
      """
    turning = """
      A,42,1 B,49,2 C,56,3 D,32,4 E,39,5
      F,50,6 G,57,7 H,33,8 I,40,9 J,47,10
      O,51,11 N,44,12 M,37,13 L,61,14 K,54,15
      """
    map = map_of("North", "ABCDE ..... FGHIJ KLMNO")
    expect printed(run_on(map, sheets_of("North", 2019, [passing, turning]))) == """
      North 2019: top-left-rows-snake, 5 gaps skipped
      North 2020: top-left-rows-snake, 5 gaps skipped
      trees: 15 on the map + 0 new = 15
      rows: 30 placed + 0 withheld = 30
      pods: 240 placed + 0 withheld = 240

      """
    expect saved_lines("harvests.csv", "r3-p5") == [
      "North-r3-p5,2019,6,46.0,J,6,sheets.csv,7",
      "North-r3-p5,2020,10,47.0,J,10,sheets.csv,26",
    ]
  })
}

test "a row of one variety, after an empty one, isn't guessed at" with scenarios {
  with_tool(() => {
    var map = "", sheets = ""
    for plot in ["North", "South"] {
      map.add(map_of(plot, "ABCD .... EEEE", planted: 2018))
      sheets.add(sheets_of(plot, 2019, ["A,,11 B,,12 C,,13 D,,14 E,,15 E,,16 E,,17 E,,18"]))
    }

    expect printed(run_on(map, sheets, walks: "North,2019,top-left-rows-snake")) == """
      North 2019: top-left-rows-snake, 4 gaps skipped
      South 2019: held back, as it fits both top-left-rows-straight and top-left-rows-snake
      trees: 16 on the map + 0 new = 16
      rows: 4 placed + 12 withheld = 16
      pods: 50 placed + 182 withheld = 232

      """
    expect saved_lines("withheld.csv", "North").all(line => line.starts_with("unsure_position,"))
  })
}

test "one known walk settles its own sheet, and the others through their girths" with scenarios {
  with_tool(() => {
    map = map_of("A", "AAAA")
    sheets = sheets_of("A", 2019, [",40, ,50, ,60, ,70,", ",71, ,61, ,51, ,41,"])
    expect printed(run_on(map, sheets)).lines()[..2] == [
      "A 2019: held back, as it fits both top-left-rows-straight and top-right-rows-straight",
      "A 2020: held back, as it fits both top-left-rows-straight and top-right-rows-straight",
    ]

    again = run_on(map, sheets, walks: "a,2020,top-left-rows-snake\n", out: "again")
    expect printed(again).lines()[..2] == [
      "A 2019: top-right-rows-straight, 0 gaps skipped",
      "A 2020: top-left-rows-snake, 0 gaps skipped",
    ]
  })
}

fn east_and_west() -> Text { map_of("East", "AAA AAA") + map_of("West", "AAA AAA") }

test "one line gives a plot's walk in every year, and may cover no sheet" with scenarios {
  with_tool(() => {
    walks = """
      EAST,,top-left-rows-snake
      South,,bottom-right-rows-straight
      ,1999,bottom-right-rows-straight
      West,2020,top-right-columns-snake
      """
    sheets = sheets_of("East", 2019, [unmeasured, unmeasured, unmeasured])
      + sheets_of("West", 2020, [unmeasured])
    expect printed(run_on(east_and_west(), sheets, walks)) == """
      East 2019: top-left-rows-snake, 0 gaps skipped
      East 2020: top-left-rows-snake, 0 gaps skipped
      East 2021: top-left-rows-snake, 0 gaps skipped
      West 2020: top-right-columns-snake, 0 gaps skipped
      trees: 12 on the map + 0 new = 12
      rows: 24 placed + 0 withheld = 24
      pods: 300 placed + 0 withheld = 300

      """
  })
}

test "one line gives a year's walk in every plot, and settles other years" with scenarios {
  with_tool(() => {
    east = sheets_of("East", 2020, [
      "A,24,10 A,61,11 A,33,12 A,70,13 A,42,14 A,52,15",
      "A,71,10 A,43,11 A,53,12 A,34,13 A,62,14 A,25,15",
    ])
    sheets = east + sheets_of("West", 2020, [unmeasured])
    expect printed(run_on(east_and_west(), sheets, walks: ",2020,top-left-rows-snake")) == """
      East 2020: top-left-rows-snake, 0 gaps skipped
      East 2021: bottom-right-rows-straight, 0 gaps skipped
      West 2020: top-left-rows-snake, 0 gaps skipped
      trees: 12 on the map + 0 new = 12
      rows: 18 placed + 0 withheld = 18
      pods: 225 placed + 0 withheld = 225

      """
  })
}

test "each sheet takes its closest line, wherever that is in the file" with scenarios {
  with_tool(() => {
    var lines = [
      ",2021,bottom-left-columns-straight",
      "East,2021,top-right-columns-snake",
      "East,,top-left-rows-snake",
      ",2020,bottom-right-rows-straight",
    ]
    if each(false, true) { lines.reverse() }
    sheets = ["East", "West"].map(plot => sheets_of(plot, 2020, [unmeasured, unmeasured])).join("")
    expect printed(run_on(east_and_west(), sheets, walks: lines.join("\n"))) == """
      East 2020: top-left-rows-snake, 0 gaps skipped
      East 2021: top-right-columns-snake, 0 gaps skipped
      West 2020: bottom-right-rows-straight, 0 gaps skipped
      West 2021: bottom-left-columns-straight, 0 gaps skipped
      trees: 12 on the map + 0 new = 12
      rows: 24 placed + 0 withheld = 24
      pods: 300 placed + 0 withheld = 300

      """
  })
}

test "a mistake in the walks is reported, and nothing is saved" with scenarios {
  with_tool(() => {
    (map, sheets) = (map_of("East", "AAA AAA"), sheets_of("East", 2020, [unmeasured]))
    expect run_on(map, sheets, walked_from_the_left(["East,", ","]), findings: "")
      == failure(1, "walks.csv:3: plot and year are both blank")
    expect run_on(map, sheets, walked_from_the_left(["East,", ",2020", "east,"]), findings: "")
      == failure(1, "walks.csv:4: the whole plot east is listed twice")
    expect read_file("records/trees.csv") is none
  })
}
