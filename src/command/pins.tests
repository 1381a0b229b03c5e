// Findings that pin a row to its position, and how findings are reported.
import server/scenarios { read_file, run_command, write_file }
import ../main { convert, with_tool }
import ../samples { map_of }
import ./runs { failure, printed, run_on, saved_lines, sheets_of, unmeasured, walked_from_the_left }

test "two pins settle a walk, and the next year's through its girths" with scenarios {
  with_tool(() => {
    sheets = sheets_of("East", 2019, [
      "A,30,10 A,62,11 A,41,12 A,75,13 A,52,14 A,22,15",
      "A,76.2,20 A,53.2,21 A,23.2,22 A,42.2,23 A,63.2,24 A,31.2,25",
    ])
    findings = "East,2019,1,1,1,\neast,2019,4,2,3,\n"
    expect printed(run_on(map_of("East", "AAA AAA"), sheets, walks: "", findings: findings)) == """
      East 2019: top-left-rows-snake, 0 gaps skipped
      East 2020: bottom-right-rows-straight, 0 gaps skipped
      trees: 6 on the map + 0 new = 6
      rows: 12 placed + 0 withheld = 12
      pods: 210 placed + 0 withheld = 210
      findings: 2 used + 0 refused + 0 on held sheets = 2

      """
    expect read_file("records/findings.csv") == """
      plot,year,number,row,position,tree,result
      East,2019,1,1,1,,used
      east,2019,4,2,3,,used

      """
  })
}

test "pins settle the rows around them" with scenarios {
  with_tool(() => {
    map = map_of("East", "AAAAAA") + map_of("West", "AAAAAA")
    sheets = sheets_of("East", 2019, ["A,,1 A,,2 A,,4 A,,8 A,,16"])
      + sheets_of("West", 2019, ["A,,10 A,,20 A,,40 A,,80 A,,160"])
    walks = walked_from_the_left(["East,2019", "West,2019"])
    findings = "East,2019,2,1,2,\nEast,2019,3,1,4,\nWest,2019,3,1,3,\n"
    expect printed(run_on(map, sheets, walks, findings)) == """
      East 2019: top-left-rows-straight, 1 gap skipped
      West 2019: top-left-rows-straight, 0 gaps skipped
      trees: 12 on the map + 0 new = 12
      rows: 8 placed + 2 withheld = 10
      pods: 101 placed + 240 withheld = 341
      findings: 3 used + 0 refused + 0 on held sheets = 3

      """
  })
}

test "a sheet that's all pinned needs no walk, but has to be a whole census" with scenarios {
  with_tool(() => {
    sheets = sheets_of("East", 2019, ["A,40,10 A,43,11 A,46,12 A,49,13 A,52,14", "A,41,9"])
    walks = walked_from_the_left(["East,2019"])
    findings = """
      East,2019,1,1,2,
      East,2019,2,2,3,
      East,2019,3,1,1,
      East,2019,4,2,1,
      East,2019,5,1,3,
      East,2020,1,1,2,
      """
    expect printed(run_on(map_of("East", "AAA AAA"), sheets, walks, findings)) == """
      East 2019: pinned, 1 gap skipped
      East 2020: held back, as it has too few rows to be a whole census
      trees: 6 on the map + 0 new = 6
      rows: 5 placed + 1 withheld = 6
      pods: 60 placed + 9 withheld = 69
      findings: 5 used + 0 refused + 1 on held sheets = 6

      """
    expect saved_lines("findings.csv", "2020") == ["East,2020,1,1,2,,sheet_held"]
  })
}

test "a plot's walk has to keep a sheet's pins, unless every row is pinned" with scenarios {
  with_tool(() => {
    findings = """
      East,2019,4,2,3,
      East,2020,1,2,2,
      East,2020,2,1,1,
      East,2020,3,2,3,
      East,2020,4,1,3,
      East,2020,5,2,1,
      East,2020,6,1,2,
      East,2021,1,2,3,
      """
    sheets = sheets_of("East", 2019, [unmeasured, unmeasured, unmeasured])
    run = run_on(map_of("East", "AAA AAA"), sheets, "East,,top-left-rows-snake", findings)
    expect printed(run) == """
      East 2019: top-left-rows-snake, 0 gaps skipped
      East 2020: pinned, 0 gaps skipped
      East 2021: held back, as no walk fits its pins
      trees: 6 on the map + 0 new = 6
      rows: 12 placed + 6 withheld = 18
      pods: 150 placed + 75 withheld = 225
      findings: 7 used + 0 refused + 1 on held sheets = 8

      """
  })
}

test "a held sheet withholds its pinned rows, and a new one is a withheld mark" with scenarios {
  with_tool(() => {
    map = map_of("East", "AAA AAA") + map_of("West", "ABC", planted: 2018)
    sheets = sheets_of("East", 2019, [unmeasured])
      + sheets_of("West", 2019, ["A,,0 B,,2 C,,3", "A,6,0 B,18,5 C,19,7"])
    findings = "East,2019,4,2,3,\nWest,2019,1,1,2,new\n"
    expect printed(run_on(map, sheets, walked_from_the_left(["West,2020"]), findings)) == """
      East 2019: held back, as it fits both top-right-rows-straight and top-left-rows-snake
      West 2019: held back, as no walk fits its pins
      West 2020: top-left-rows-straight, 0 gaps skipped
      trees: 9 on the map + 1 new = 10
      rows: 3 placed + 9 withheld = 12
      pods: 12 placed + 80 withheld = 92
      findings: 0 used + 0 refused + 2 on held sheets = 2

      """
    expect saved_lines("withheld.csv", "West,2019,0,")
      == ["against_pins,West,2019,0,,A,alive,1,sheets.csv,8,,"]
    expect saved_lines("trees.csv", "unconfirmed")
      == ["West-r1-p1-2020,West,1,1,A,unconfirmed,2020,2020,standing,,West-r1-p1,0"]
  })
}

test "a mistake in the findings is reported, and nothing is saved" with scenarios {
  with_tool(() => {
    (map, sheets) = (map_of("East", "AAA AAA"), sheets_of("East", 2019, [unmeasured]))
    expect run_on(map, sheets, findings: "East,2019,1,1,1,\nEast,2019,2,1,1,\n")
      == failure(1, "found.csv:3: another row of East 2019 is already pinned to that position")
    expect read_file("records/trees.csv") is none
  })
}

test "findings are reported just when the option is given, even if there are none" with scenarios {
  with_tool(() => {
    plain = run_command(convert).stdout
    expect read_file("records/findings.csv") is none
    again = "--map map.csv --findings found.csv --out again 2019.csv 2020.csv"
    expect run_command(again) == failure(2, "found.csv: no such file or folder")

    write_file("found.csv", "plot,year,number,row,position,tree\n")
    expect run_command(again).stdout
      == plain + "findings: 0 used + 0 refused + 0 on held sheets = 0\n"
    expect read_file("again/findings.csv") == "plot,year,number,row,position,tree,result\n"
  })
}
