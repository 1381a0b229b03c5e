import random
import ./samples

const header = "plot,year,number,variety,girth_cm,pods,status\n"

fn problem(line: Str) -> Text {
  _ = read_rows("s.csv", header + line) catch e { return e.problem }
  "no problem"
}

test "a row keeps what was written, and where" {
  expect read_rows("s.csv", header + "\nA,2019,7,ICS 1,41.26,12,Replanted\n") == [
    Row {
      file: "s.csv",
      line: 3,
      plot: Name("A"),
      year: 2019,
      number: 7,
      variety: Name("ICS 1"),
      girth: 413,
      pods: 12,
      status: :replanted,
    },
  ]
}

test "a dead tree is a gap only if it has no pods" {
  rows = read_rows("s.csv", header + "A,2019,1,,,,gap\nA,2019,2,,,0,dead\nA,2019,3,,,4,dead\n")
  expect rows.map(row => row.is_gap()) == [true, true, false]
  expect total_pods(rows) == 4
}

test "sheets go by year, and their rows by number" {
  rows = read_rows("s.csv", header + "A,2020,2,,,,\nA,2019,5,,,,\nA,2020,1,,,,\nA,2019,5,,,,\n")
  found = by_year(rows, Map())
  expect found.map(sheet => sheet.year) == [2019, 2020]
  expect found[1].rows.map(row => row.line) == [4, 2]
  expect found.map(sheet => sheet.repeats_a_number()) == [true, false]
}

test "a sheet takes its own line's walk, else its plot's, else its year's, in any order" (
  given: [Walk?; 3],
  other: Walk,
  seed: u32,
) {
  var lines = ["A,2020", "B,2019", "B,", ",2020"].map(cells => "{cells},{other.name()}\n")
  for at, covered in ["a,2019", "A,", ",2019"] {
    if given[at] is some(walk) { lines.push("{covered},{walk.name()}\n") }
  }

  var rng = random.new(seed)
  rng.shuffle(edit lines)
  known = walks.read_known("w.csv", "plot,year,walk\n" + lines.join(""))
  [sheet] = by_year(read_rows("s.csv", header + "A,2019,1,,,,\n"), known) else panic("one sheet")
  expect sheet.fixed_walk?.walk == given.filter_map(walk => walk).first()
  expect sheet.has_known_walk() == given.any(walk => walk is not none)
  expect sheet.why_no_census(samples.plot(".").spots, usual: 3)
    == if given[0] is none { :too_few_rows } else { none }
}

test "a girth that isn't a length is refused" {
  girth = each("-0.01", "nan", "inf", "1e300", "10000.1", "41 cm")
  expect problem("A,2019,1,,{girth},,")
    == "girth_cm should be a number from 0 to 10000, but is \"{girth}\""
}

test "other mistakes are refused" {
  expect problem("A,2019,1,,,2.5,")
    == `pods should be a whole number from 0 to 4294967295, but is "2.5"`
  expect problem("A,2019,1,,,,sick")
    == `status should be alive, dead, gap, replanted or blank, but is "sick"`
}

test "a damaged file is read or refused, and never crashes the reader" (position: u16, byte: u8?) {
  var input = (header + "A,2019,1,\"ICS 1\",41.5,12,replanted\r\nA,2019,2,,,,dead\n").into_bytes()
  at = Int(position) % input.size
  if byte is some(other) { input[at] = other } else { input.truncate(at) }
  rows = read_rows("s.csv", input.utf8_lossy()) catch e {
    expect 1 <= e.line <= 4
    return
  }

  expect rows.size <= 2
}

type Micrometers = Int where 0 <= it <= 2000

test "a girth is a measure just if it comes to a millimeter, and is otherwise like a blank" (
  length: Micrometers,
  status: Status,
) {
  written = each("0.{length.zero_pad(4)}", "{length}e-4")
  found = read_rows("s.csv", header + "A,2019,1,X,{written},3,{status.name}")
  blank = read_rows("s.csv", header + "A,2019,1,X,,3,{status.name}")
  if length < 500 {
    expect found == blank
  } else {
    expect found == [Row { ..blank[0], girth: Girth((length + 500) / 1000) }]
  }
}
