// The tests in this folder run the real command, and have a file for each subject. These are their
// helpers. The text of a file is always given without its header, which `run_on` adds.
import server/scenarios { CommandResult, read_file, run_command, write_file }

// A plot's sheets, for each year from the first. Each has a word for each row, with its variety,
// girth and pods and maybe its status, as in `A,40,12` or `B,,0,dead`. A dash uses up a number
// without writing a row.
pub fn sheets_of(plot: Str, first_year: Int, years: [Text]) -> Text {
  var text = ""
  for age, words in years {
    for at, word in words.words().list() {
      if word == "-" { continue }
      text.add("{plot},{first_year + age},{at + 1},{word}{",".repeat(3 - word.count(","))}\n")
    }
  }

  text
}

// The sheets of the grown trees ABCDEF from 2019 on, with a year for each of B's girths.
pub fn six_trees(plot: Str, girths: [Str]) -> Text {
  years = List.filled_by(girths.size, age => {
    var words = ""
    for at, first_girth in [40, 50, 60, 45, 55, 35] {
      girth = if at == 1 { "{girths[age]}" } else { "{first_girth + age}" }
      words.add("{"ABCDEF"[at..at + 1]},{girth},{10 * age + at + 11} ")
    }

    words
  })

  sheets_of(plot, 2019, years)
}

// A year of six trees of one variety, which nothing but a known walk or a pin can settle.
pub const unmeasured = "A,,10 A,,11 A,,12 A,,13 A,,14 A,,15"

// Lines of the walks file, for sheets that were all walked the plainest way.
pub fn walked_from_the_left(sheets: [Text]) -> Text {
  sheets.map(sheet => "{sheet},top-left-rows-straight\n").join("")
}

// `--walks` and `--findings` are only given if their text is.
pub fn run_on(
  map: Str,
  sheets: Str,
  walks: Str? = none,
  findings: Str? = none,
  out: Str = "records",
) -> CommandResult {
  write_file("map.csv", "plot,row,position,variety,planted\n{map}")
  write_file("sheets.csv", "plot,year,number,variety,girth_cm,pods,status\n{sheets}")
  var options = "--map map.csv --out {out}"
  if walks is some(lines) {
    write_file("walks.csv", "plot,year,walk\n{lines}")
    options.add(" --walks walks.csv")
  }

  if findings is some(lines) {
    write_file("found.csv", "plot,year,number,row,position,tree\n{lines}")
    options.add(" --findings found.csv")
  }

  run_command("{options} sheets.csv")
}

// Expects the run to have succeeded, and returns what it printed.
pub fn printed(run: CommandResult) -> Text {
  expect run.exit_code == 0
  run.stdout
}

pub fn failure(exit_code: u8, message: Str) -> CommandResult {
  CommandResult { exit_code, stderr: "tree-histories: {message}\n" }
}

// The lines of a saved file, after its header, that contain `word`.
pub fn saved_lines(file: Str, word: Str = "") -> List<Text> {
  text = read_file("records/{file}") else panic("{file} wasn't saved")
  text.lines()[1..].filter(line => line.contains(word)).map(line => "{line}")
}
