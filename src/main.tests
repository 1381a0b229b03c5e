// These tests run the real main on a simulated machine. They cover its options, its files and the
// examples in the README. Those of what goes into the records are in command/, by subject.
import server/scenarios {
  CommandResult, check_all_or_nothing, check_concurrent, read_file, run_command, write_file,
}
import ./command/runs { failure, printed, run_on, saved_lines, sheets_of }
import ./samples { map_of }

const header = "plot,year,number,variety,girth_cm,pods,status\n"
pub const convert = "--map map.csv --out records 2019.csv 2020.csv"

// The machine starts with a small map and two sheets, which `convert` is the command line for.
pub fn with_tool(scene: fn()) {
  scenarios.run(
    main,
    autostart: false,
    files: [
      ("map.csv", samples.map_text("ABCD")),
      (
        "2019.csv",
        header + "A,2019,1,A,40,10,\nA,2019,2,B,50,20,\nA,2019,3,C,60,30,\nA,2019,4,D,70,40,\n",
      ),
      (
        "2020.csv",
        header + "A,2020,1,D,71,4,\nA,2020,2,B,51,2,\nA,2020,3,A,41,1,\nB,2020,1,,,5,\n",
      ),
    ],
    scene,
  )
}

test "it saves the records, and prints what became of each sheet" with scenarios {
  with_tool(() => {
    expect run_command(convert) == CommandResult {
      stdout: """
        A 2019: top-left-rows-straight, 0 gaps skipped
        A 2020: top-right-rows-straight, 1 gap skipped
        B 2020: held back, as the plot isn't on the map
        trees: 4 on the map + 0 new = 4
        rows: 7 placed + 1 withheld = 8
        pods: 107 placed + 5 withheld = 112

        """,
    }

    expect read_file("records/harvests.csv") is some(text)
      and text.contains("A-r1-p4,2019,40,70.0,D,4,2019.csv,5\nA-r1-p4,2020,4,71.0,D,1,2020.csv,2\n")
  })
}

test "a sheet that's given twice isn't counted twice for any tree" with scenarios {
  with_tool(() => {
    expect run_command("--map map.csv --out records 2019.csv 2019.csv").stdout
      .starts_with("A 2019: held back, as two rows have the same number\n")
  })
}

test "bad input is reported, and nothing is saved" with scenarios {
  with_tool(() => {
    expect run_command("--map map.csv --out records x.csv")
      == failure(2, "x.csv: no such file or folder")
    expect run_command("--map map.csv --out records").exit_code == 2
    write_file("2020.csv", header + "A,2020,1,D,71,4,\n,2020,2,B,51,2,\n")
    expect run_command(convert) == failure(1, "2020.csv:3: plot is blank")
    expect read_file("records/trees.csv") is none
  })
}

test "a mistake in a sheet is reported with its line, and nothing is saved" with scenarios {
  with_tool(() => {
    expect run_on(map_of("East", "ABCD"), sheets_of("East", 2019, ["A,40,5 B,50,5,sick"]))
      == failure(
        1,
        `sheets.csv:3: status should be alive, dead, gap, replanted or blank, but is "sick"`,
      )
    expect read_file("records/trees.csv") is none
  })
}

test "an option that's given twice is refused, even with the same value" with scenarios {
  with_tool(() => {
    write_file("walks.csv", "plot,year,walk\nA,,top-left-rows-straight\n")
    write_file("found.csv", "plot,year,number,row,position,tree\nA,2019,1,1,1,\n")
    (option, value) = each(
      ("--map", "map.csv"),
      ("--out", "records"),
      ("--walks", "walks.csv"),
      ("--findings", "found.csv"),
    )
    extra = "{option}{each(" ", "=")}{each(value, "other")}"
    all = "--walks walks.csv --findings found.csv {convert}"
    run = run_command(each("{extra} {all}", "{all} {extra}"))
    expect run.exit_code == 2 and run.stdout == ""
    expect run.stderr.contains("{option} was given twice")
    expect read_file("records/trees.csv") is none and read_file("other/trees.csv") is none
  })
}

test "nothing is overwritten" with scenarios {
  with_tool(() => {
    expect run_command(convert).exit_code == 0
    first = read_file("records/harvests.csv")
    expect run_command("--map map.csv --out records 2019.csv")
      == failure(3, "can't save the records in records: it already exists")
    expect read_file("records/harvests.csv") == first
    expect run_command("--map map.csv --out map.csv 2019.csv").exit_code == 3
    expect read_file("map.csv") == samples.map_text("ABCD")
  })
}

test "a folder that has other files in it is left alone" with scenarios {
  with_tool(() => {
    write_file("records/notes.txt", "mine")
    expect run_command(convert)
      == failure(3, "can't save the records in records: it already exists")
    expect read_file("records/notes.txt") == "mine"
    expect read_file("records/trees.csv") is none
  })
}

test "a sheet is the same however its rows are spread over the files" with scenarios {
  with_tool(() => {
    whole = run_command("--map map.csv --out whole 2019.csv")
    write_file("late.csv", header + "a,2019,4,D,70,40,\n,,,,,,\nA,2019,2,B,50,20,\n")
    write_file("early.csv", header + "A,2019,3,C,60,30,\n\nA,2019,1,A,40,10,")
    expect run_command("--map map.csv --out parts late.csv early.csv") == whole
    expect whole.stdout.ends_with("pods: 100 placed + 0 withheld = 100\n")
    expect read_file("parts/trees.csv") == read_file("whole/trees.csv")
  })
}

test "a sheet in two files is placed, beside plots that can't be walked" with scenarios {
  with_tool(() => {
    plots = map_of("West", "AB") + map_of("East", "ABCD") + map_of("North", "AB")
    write_file("map.csv", "plot,row,position,variety,planted\n{plots}")
    write_file(
      "a.csv",
      header + """
        West,2019,1,A,40,32,
        West,2019,2,B,50,64,
        West,2019,3,B,60,128,
        EAST,2019,3,c,60,4,
        East,2019,1,A,40,1,

        """,
    )
    write_file(
      "b.csv",
      """
        notes,status,pods,girth_cm,variety,number,year,plot
        wet,alive,8,70,D,4,2019,east
        ,,2,50,b,2,2019,east
        ,,16,30,A,1,2019,South

        """,
    )
    expect printed(run_command("--map map.csv --out records a.csv b.csv")) == """
      East 2019: top-left-rows-straight, 0 gaps skipped
      South 2019: held back, as the plot isn't on the map
      West 2019: held back, as it has more rows than the plot has positions
      trees: 8 on the map + 0 new = 8
      rows: 4 placed + 4 withheld = 8
      pods: 15 placed + 240 withheld = 255

      """
    expect saved_lines("withheld.csv").map(line => "{line.cut(',').0}")
      == ["unknown_plot", "too_many_rows", "too_many_rows", "too_many_rows"]
  })
}

test "whatever fails, all of the records are saved or none" with scenarios {
  set_time_limit(120s)
  with_tool(() => check_all_or_nothing(convert))
}

test "two runs at once don't mix their records" with scenarios {
  with_tool(() => check_concurrent(convert, "--map map.csv --out records 2019.csv"))
}

const example = embed "../example/"

test "the example in the README" with scenarios {
  with_tool(() => {
    for (name, contents) in example { write_file(name, contents) }
    expect run_command(convert).stdout == """
      North 2019: top-left-rows-straight, 0 gaps skipped
      North 2020: bottom-right-rows-snake, 2 gaps skipped
      River 2019: held back, as it fits both top-left-rows-straight and top-right-rows-straight
      River 2020: held back, as it fits both top-left-rows-straight and top-right-rows-straight
      trees: 15 on the map + 1 new = 16
      rows: 22 placed + 8 withheld = 30
      pods: 478 placed + 127 withheld = 605

      """
    expect saved_lines("harvests.csv", "North-r1-p2") == [
      "North-r1-p2,2019,18,35.5,ICS 1,2,2019.csv,3",
      "North-r1-p2-2020,2020,0,3.5,ICS 1,9,2020.csv,10",
    ]
    expect run_command("--map map.csv --walks walks.csv --out settled 2019.csv 2020.csv").stdout
      .ends_with("pods: 605 placed + 0 withheld = 605\n")
  })
}

const checking = embed "../example/checking/"

test "the round of checking in the README" with scenarios {
  with_tool(() => {
    for (name, contents) in checking { write_file(name, contents) }
    expect run_command("--map map.csv --out records sheets.csv").exit_code == 0
    expect saved_lines("withheld.csv")[..2] == [
      "unclear_tree,East,2020,9,,ICS 1,alive,1,sheets.csv,7,1,1",
      "two_patterns,West,2021,9,24.0,PA 150,alive,1,sheets.csv,16,,",
    ]
    expect saved_lines("trees.csv", "unconfirmed")
      == ["East-r1-p3-2021,East,1,3,IMC 67,unconfirmed,2021,2021,standing,,East-r1-p3,28"]

    second = run_command("--map map.csv --findings findings.csv --out again sheets.csv")
    expect second.stdout.lines()[3..] == [
      "West 2021: top-right-rows-straight, 0 gaps skipped",
      "trees: 8 on the map + 1 new = 9",
      "rows: 17 placed + 0 withheld = 17",
      "pods: 298 placed + 0 withheld = 298",
      "findings: 3 used + 0 refused + 0 on held sheets = 3",
    ]
  })
}
