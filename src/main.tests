// These tests run the real main on a simulated machine.
import server/scenarios {
  CommandResult, check_all_or_nothing, check_concurrent, read_file, run_command, write_file,
}
import ./command/runs { failure, saved_lines }
import ./samples

const header = "plot,year,number,variety,girth_cm,pods,status\n"
pub const convert = "--map map.csv --out records 2019.csv 2020.csv"

pub fn with_tool(scene: fn()) {
  scenarios.run(
    main,
    autostart: false,
    files: [
      ("map.csv", samples.map_text("ABCD")),
      (
        "2019.csv",
        header + "A,2019,1,A,40,10,\nA,2019,2,B,50,20,\nA,2019,3,C,60,30,\nA,2019,4,D,70,40,\n",
      ),
      (
        "2020.csv",
        header + "A,2020,1,D,71,4,\nA,2020,2,B,51,2,\nA,2020,3,A,41,1,\nB,2020,1,,,5,\n",
      ),
    ],
    scene,
  )
}

test "it saves the records, and prints what became of each sheet" with scenarios {
  with_tool(() => {
    expect run_command(convert) == CommandResult {
      stdout: """
        A 2019: top-left-rows-straight, 0 gaps skipped
        A 2020: top-right-rows-straight, 1 gap skipped
        B 2020: held back, as the plot isn't on the map
        trees: 4 on the map + 0 new = 4
        rows: 7 placed + 1 withheld = 8
        pods: 107 placed + 5 withheld = 112

        """,
    }

    expect read_file("records/harvests.csv") is some(text)
      and text.contains("A-r1-p4,2019,40,70.0,D,4,2019.csv,5\nA-r1-p4,2020,4,71.0,D,1,2020.csv,2\n")
  })
}

test "a sheet that's given twice isn't counted twice for any tree" with scenarios {
  with_tool(() => {
    expect run_command("--map map.csv --out records 2019.csv 2019.csv").stdout
      .starts_with("A 2019: held back, as two rows have the same number\n")
  })
}

test "bad input is reported, and nothing is saved" with scenarios {
  with_tool(() => {
    expect run_command("--map map.csv --out records x.csv")
      == failure(2, "x.csv: no such file or folder")
    expect run_command("--map map.csv --out records").exit_code == 2
    write_file("2020.csv", header + "A,2020,1,D,71,4,\n,2020,2,B,51,2,\n")
    expect run_command(convert) == failure(1, "2020.csv:3: plot is blank")
    expect read_file("records/trees.csv") is none
  })
}

test "nothing is overwritten" with scenarios {
  with_tool(() => {
    expect run_command(convert).exit_code == 0
    first = read_file("records/harvests.csv")
    expect run_command("--map map.csv --out records 2019.csv")
      == failure(3, "can't save the records in records: it already exists")
    expect read_file("records/harvests.csv") == first
    expect run_command("--map map.csv --out map.csv 2019.csv").exit_code == 3
    expect read_file("map.csv") == samples.map_text("ABCD")
  })
}

test "a folder that has other files in it is left alone" with scenarios {
  with_tool(() => {
    write_file("records/notes.txt", "mine")
    expect run_command(convert)
      == failure(3, "can't save the records in records: it already exists")
    expect read_file("records/notes.txt") == "mine"
    expect read_file("records/trees.csv") is none
  })
}

test "a sheet is the same however its rows are spread over the files" with scenarios {
  with_tool(() => {
    whole = run_command("--map map.csv --out whole 2019.csv")
    write_file("late.csv", header + "a,2019,4,D,70,40,\n,,,,,,\nA,2019,2,B,50,20,\n")
    write_file("early.csv", header + "A,2019,3,C,60,30,\n\nA,2019,1,A,40,10,")
    expect run_command("--map map.csv --out parts late.csv early.csv") == whole
    expect whole.stdout.ends_with("pods: 100 placed + 0 withheld = 100\n")
    expect read_file("parts/trees.csv") == read_file("whole/trees.csv")
  })
}

test "whatever fails, all of the records are saved or none" with scenarios {
  set_time_limit(120s)
  with_tool(() => check_all_or_nothing(convert))
}

test "two runs at once don't mix their records" with scenarios {
  with_tool(() => check_concurrent(convert, "--map map.csv --out records 2019.csv"))
}

const example = embed "../example/"

test "the example in the README" with scenarios {
  with_tool(() => {
    for (name, contents) in example { write_file(name, contents) }
    expect run_command(convert).stdout == """
      North 2019: top-left-rows-straight, 0 gaps skipped
      North 2020: bottom-right-rows-snake, 2 gaps skipped
      River 2019: held back, as it fits both top-left-rows-straight and top-right-rows-straight
      River 2020: held back, as it fits both top-left-rows-straight and top-right-rows-straight
      trees: 15 on the map + 1 new = 16
      rows: 22 placed + 8 withheld = 30
      pods: 478 placed + 127 withheld = 605

      """
    expect run_command("--map map.csv --walks walks.csv --out settled 2019.csv 2020.csv").stdout
      .ends_with("pods: 605 placed + 0 withheld = 605\n")
  })
}

const checking = embed "../example/checking/"

test "the round of checking in the README" with scenarios {
  with_tool(() => {
    for (name, contents) in checking { write_file(name, contents) }
    expect run_command("--map map.csv --out records sheets.csv").exit_code == 0
    expect saved_lines("withheld.csv")[..2] == [
      "unclear_tree,East,2020,9,,ICS 1,alive,1,sheets.csv,7,1,1",
      "two_patterns,West,2021,9,24.0,PA 150,alive,1,sheets.csv,16,,",
    ]
    expect saved_lines("trees.csv", "unconfirmed")
      == ["East-r1-p3-2021,East,1,3,IMC 67,unconfirmed,2021,2021,standing,,East-r1-p3,28"]

    second = run_command("--map map.csv --findings findings.csv --out again sheets.csv")
    expect second.stdout.lines()[3..] == [
      "West 2021: top-right-rows-straight, 0 gaps skipped",
      "trees: 8 on the map + 1 new = 9",
      "rows: 17 placed + 0 withheld = 17",
      "pods: 298 placed + 0 withheld = 298",
      "findings: 3 used + 0 refused + 0 on held sheets = 3",
    ]
  })
}

// Expects the run to succeed, and returns what it prints. Only `sheets` has a header.
fn printed(map: Str, sheets: Str, walk: Str = "") -> Text {
  write_file("map.csv", "plot,row,position,variety,planted\n{map}")
  write_file("sheets.csv", sheets)
  write_file("walks.csv", "plot,year,walk\n{walk}\n")
  option = if walk.is_empty() { "" } else { "--walks walks.csv " }
  run = run_command("--map map.csv --out records {option}sheets.csv")
  expect run.exit_code == 0
  run.stdout
}

const with_findings =
  "--map map.csv --walks walks.csv --findings found.csv --out records sheets.csv"

// Runs the command with findings. No file's text has its header.
fn run_with_findings(map: Str, sheets: Str, found: Str, known: Str = "") -> CommandResult {
  write_file("map.csv", "plot,row,position,variety,planted\n{map}")
  write_file("sheets.csv", header + sheets)
  write_file("found.csv", "plot,year,number,row,position,tree\n{found}")
  write_file("walks.csv", "plot,year,walk\n{known}")
  run_command(with_findings)
}

// Lines of the walks file, for sheets that were all walked the plainest way.
fn from_the_left(sheets: [Str]) -> Text {
  sheets.map(sheet => "{sheet},top-left-rows-straight\n").join("")
}

const five_varieties: List<Text> = ["ICS1", "SCA6", "NA33", "PA7", "IMC67"]

// The map's lines for one row of the first of those varieties.
fn mixed_map(plot: Str, width: Int, planted: Int) -> Text {
  List.filled_by(width, at => "{plot},1,{at + 1},{five_varieties[at]},{planted}\n").join("")
}

// A plot's sheets from 2019 on, with a word for each row's variety, girth and pods, and maybe
// status.
fn sheets_from_2019(plot: Str, years: [Str]) -> Text {
  var text = ""
  for age, words in years {
    for at, word in words.words().list() {
      text.add("{plot},{2019 + age},{at + 1},{word}{",".repeat(3 - word.count(","))}\n")
    }
  }

  text
}

fn three_years(plot: Str) -> Text { from_the_left(["{plot},2019", "{plot},2020", "{plot},2021"]) }

test "same joins a tree across a skipped year, or a change of variety" with scenarios {
  with_tool(() => {
    east = sheets_from_2019("East", [
      "ICS1,,9 SCA6,,10 NA33,,11 PA7,,12",
      "ICS1,,10 NA33,,11 PA7,,12",
      "ICS1,,11 SCA6,,12 NA33,,13 PA7,,14",
    ])
    west = sheets_from_2019("West", [
      "ICS1,,9 SCA6,,10 NA33,,11 PA7,,12",
      "ICS1,,10 SCA6,,11 CCN51,,12 PA7,,13",
      "ICS1,,11 SCA6,,12 CCN51,,13 PA7,,14",
    ])
    expect run_with_findings(
      mixed_map("East", 4, 2015) + mixed_map("West", 4, 2015),
      east + west,
      "East,2021,2,1,2,same\nWest,2020,3,1,3,Same\n",
      three_years("East") + three_years("West"),
    ).stdout == """
      East 2019: top-left-rows-straight, 0 gaps skipped
      East 2020: top-left-rows-straight, 1 gap skipped
      East 2021: top-left-rows-straight, 0 gaps skipped
      West 2019: top-left-rows-straight, 0 gaps skipped
      West 2020: top-left-rows-straight, 0 gaps skipped
      West 2021: top-left-rows-straight, 0 gaps skipped
      trees: 8 on the map + 0 new = 8
      rows: 23 placed + 0 withheld = 23
      pods: 263 placed + 0 withheld = 263
      findings: 2 used + 0 refused + 0 on held sheets = 2

      """
  })
}

// Expects East's three sheets of five trees to be placed, and returns the totals after them.
fn check_east(years: [Str], found: Str) -> Text {
  sheets = sheets_from_2019("East", years)
  text = run_with_findings(mixed_map("East", 5, 2000), sheets, found, three_years("East")).stdout
  placed = [2019, 2020, 2021].map(year => "East {year}: top-left-rows-straight, 0 gaps skipped\n")
  text.strip_prefix(placed.join("")) else panic("it printed {text}")
}

test "same and new say which side of a replacement a blank row is on" with scenarios {
  with_tool(() => {
    years = [
      "ICS1,50,1 SCA6,40,2 NA33,60,3 PA7,45,4 IMC67,,5",
      "ICS1,,11 SCA6,41,12 NA33,,13 PA7,46,14 IMC67,,15",
      "ICS1,4,0 SCA6,42,22 NA33,4.5,0 PA7,47,24 IMC67,,25",
    ]
    expect check_east(years, "East,2020,1,1,1,same\nEast,2020,3,1,3,new\nEast,2021,5,1,5,new\n")
      == """
        trees: 5 on the map + 3 new = 8
        rows: 15 placed + 0 withheld = 15
        pods: 151 placed + 0 withheld = 151
        findings: 3 used + 0 refused + 0 on held sheets = 3

        """
    expect saved_lines("trees.csv", ",East-") == [
      "East-r1-p1-2021,East,1,1,ICS1,thinner_trunk,2021,2021,standing,,East-r1-p1,0",
      "East-r1-p3-2020,East,1,3,NA33,checked,2020,2021,standing,,East-r1-p3,13",
      "East-r1-p5-2021,East,1,5,IMC67,checked,2021,2021,standing,,East-r1-p5,25",
    ]
  })
}

test "same is refused for a seedling's girth, a dead tree and a slip" with scenarios {
  with_tool(() => {
    years = [
      "ICS1,50,1 SCA6,40,2 NA33,60,3 PA7,45,4 IMC67,55,5",
      "ICS1,51,11 SCA6,41,12 NA33,,0,dead PA7,46,14 IMC67,5.6,15",
      "ICS1,4,0 SCA6,42,22 NA33,4.5,0 PA7,47,24 IMC67,57,25",
    ]
    found = "East,2021,1,1,1,same\nEast,2021,2,1,2,same\nEast,2021,3,1,3,same\nEast,2020,5,1,5,same"
    expect check_east(years, found) == """
      trees: 5 on the map + 2 new = 7
      rows: 14 placed + 1 withheld = 15
      pods: 123 placed + 15 withheld = 138
      findings: 1 used + 3 refused + 0 on held sheets = 4

      """
    expect saved_lines("findings.csv") == [
      "East,2021,1,1,1,same,refused",
      "East,2021,2,1,2,same,used",
      "East,2021,3,1,3,same,refused",
      "East,2020,5,1,5,same,refused",
    ]
  })
}

// East's map and sheets from 2019 on, with these words for its first tree's rows. The sheet of 2020
// repeats a number, and so is held back.
fn around_a_held_sheet(first: [Str]) -> (Text, Text) {
  var sheets = ""
  for age, words in first {
    year = 2019 + age
    sheets.add("East,{year},1,ICS1,{words}\n")
    for at in 1..4 {
      number = if year == 2020 { min(at + 1, 3) } else { at + 1 }
      sheets.add("East,{year},{number},{five_varieties[at]},{30 + 10 * at + age},20,\n")
    }
  }

  (mixed_map("East", 4, 2005), sheets)
}

test "same is refused after a mark that a held sheet has pinned there" with scenarios {
  with_tool(() => {
    (status, word) = each(("", "new"), ("replanted", ""))
    (map, sheets) = around_a_held_sheet([",30,", ",0,{status}", ",1,", ",2,"])
    found = "East,2020,1,1,1,{word}\nEast,2021,1,1,1,same\nEast,2022,1,1,1,same\n"
    expect run_with_findings(map, sheets, found).stdout == """
      East 2019: top-left-rows-straight, 0 gaps skipped
      East 2020: held back, as two rows have the same number
      East 2021: top-left-rows-straight, 0 gaps skipped
      East 2022: top-left-rows-straight, 0 gaps skipped
      trees: 4 on the map + 1 new = 5
      rows: 12 placed + 4 withheld = 16
      pods: 213 placed + 60 withheld = 273
      findings: 1 used + 1 refused + 1 on held sheets = 3

      """
    expect saved_lines("findings.csv", "same")
      == ["East,2021,1,1,1,same,refused", "East,2022,1,1,1,same,used"]
    expect saved_lines("trees.csv", "unconfirmed")
      == ["East-r1-p1-2021,East,1,1,ICS1,unconfirmed,2021,2022,standing,,East-r1-p1,3"]
  })
}

test "it's used if the row joins the tree anyway, or is at another position" with scenarios {
  with_tool(() => {
    (map, sheets) = around_a_held_sheet(["30,30,", ",0,replanted", "32,28,"])
    found = "East,2020,1,1,1,\nEast,2021,1,1,1,same\nEast,2021,2,1,2,same\n"
    expect run_with_findings(map, sheets.replace("SCA6,42", "SCA6,"), found).stdout == """
      East 2019: top-left-rows-straight, 0 gaps skipped
      East 2020: held back, as two rows have the same number
      East 2021: top-left-rows-straight, 0 gaps skipped
      trees: 4 on the map + 0 new = 4
      rows: 8 placed + 4 withheld = 12
      pods: 178 placed + 60 withheld = 238
      findings: 2 used + 0 refused + 1 on held sheets = 3

      """
  })
}

test "same is still believed after a held row that isn't a pinned replanting" with scenarios {
  with_tool(() => {
    pinned = "East,2020,1,1,1,\n"
    (status, pin) = each(("replanted", ""), ("", pinned), ("dead", pinned))
    (map, sheets) = around_a_held_sheet([",30,", ",0,{status}", ",1,"])
    expect run_with_findings(map, sheets, "{pin}East,2021,1,1,1,same\n").exit_code == 0
    expect saved_lines("findings.csv", "same") == ["East,2021,1,1,1,same,used"]
  })
}

test "an option that's given twice is refused, even with the same value" with scenarios {
  with_tool(() => {
    write_file("walks.csv", "plot,year,walk\nA,,top-left-rows-straight\n")
    write_file("found.csv", "plot,year,number,row,position,tree\nA,2019,1,1,1,\n")
    (option, value) = each(
      ("--map", "map.csv"),
      ("--out", "records"),
      ("--walks", "walks.csv"),
      ("--findings", "found.csv"),
    )
    extra = "{option}{each(" ", "=")}{each(value, "other")}"
    all = "--walks walks.csv --findings found.csv {convert}"
    run = run_command(each("{extra} {all}", "{all} {extra}"))
    expect run.exit_code == 2 and run.stdout == ""
    expect run.stderr.contains("{option} was given twice")
    expect read_file("records/trees.csv") is none and read_file("other/trees.csv") is none
  })
}

// The map's lines for a plot of 1995 with a variety to each position, and so many to a row.
fn lettered_map(plot: Str, letters: Str, width: Int) -> Text {
  List
    .filled_by(
      letters.size,
      at => "{plot},{at / width + 1},{at % width + 1},{letters[at..at + 1]},1995\n",
    )
    .join("")
}

// Four years of three rows of five, from 2010. In one, the second tree was missed and written last.
fn sheets_with_a_slip(plot: Str, slipped: Int, pods: Int) -> Text {
  girths = [30, 45, 60, 35, 50, 65, 40, 55, 32, 47, 62, 37, 52, 67, 42]
  var text = ""
  for year in 2010..2014 {
    var route = List.filled_by(girths.size, spot => spot)
    if year == slipped { route.push(route.remove(1)) }
    for at, spot in route {
      variety = ["A", "B", "C"][spot / 5]
      text.add("{plot},{year},{at + 1},{variety},{girths[spot] + year - 2010},{pods},\n")
    }
  }

  text
}

test "a slip on the first sheet holds back only that sheet, as one on the last does"
    with scenarios {
  with_tool(() => {
    map = ["East", "West"].map(plot => lettered_map(plot, "AAAAABBBBBCCCCC", 5)).join("")
    sheets = header + sheets_with_a_slip("East", 2010, 5) + sheets_with_a_slip("West", 2013, 7)
    known = ["East", "West"].flat_map(plot => List.filled_by(4, age => "{plot},{2010 + age}"))
    expect printed(map, sheets, from_the_left(known.map(sheet => sheet[..]))) == """
      East 2010: held back, as no walking pattern fits it
      East 2011: top-left-rows-straight, 0 gaps skipped
      East 2012: top-left-rows-straight, 0 gaps skipped
      East 2013: top-left-rows-straight, 0 gaps skipped
      West 2010: top-left-rows-straight, 0 gaps skipped
      West 2011: top-left-rows-straight, 0 gaps skipped
      West 2012: top-left-rows-straight, 0 gaps skipped
      West 2013: held back, as no walking pattern fits it
      trees: 30 on the map + 0 new = 30
      rows: 90 placed + 30 withheld = 120
      pods: 540 placed + 180 withheld = 720

      """
  })
}

test "later years don't outvote clear girths by agreeing with each other" with scenarios {
  with_tool(() => {
    // Position 4 died after 2010, and the gap at 9 was planted. Positions 2 and 10 died after 2012.
    years = [
      ("44 34 52 48 46 41 36 58 31", "1 2 3 4 5 6 7 8 10"),
      ("46 36 53 47 42 38 60 4 32", "1 2 3 5 6 7 8 9 10"),
      ("47 38 54 49 44 39 61 7 34", "1 2 3 5 6 7 8 9 10"),
      ("48 56 50 46 40 62 10", "1 3 5 6 7 8 9"),
    ]

    var sheets: Text = header, truths = List<Text>()
    for age, (girths, positions) in years {
      for at, girth in girths.words().list() {
        sheets.add("E,{2010 + age},{at + 1},A,{girth},5,\n")
      }

      truths.extend(positions.words().map(position => "E-r1-p{position}"))
    }

    map = lettered_map("E", "AAAAAAAAAA", 10).replace("E,1,9,A,1995", "E,1,9,,")
    _ = printed(map, sheets, "E,,top-left-rows-straight")
    for harvest in saved_lines("harvests.csv") {
      line = harvest.cut_last(',').1?.to_int() else panic("a harvest ends with its line")
      expect harvest.starts_with("{truths[line - 2]},")
        or harvest.starts_with("{truths[line - 2]}-")
    }

    expect saved_lines("harvests.csv", "E-r1-p8,").map(harvest => "{harvest[..19]}") == [
      "E-r1-p8,2010,5,58.0", "E-r1-p8,2011,5,60.0", "E-r1-p8,2012,5,61.0", "E-r1-p8,2013,5,62.0",
    ]
  })
}
