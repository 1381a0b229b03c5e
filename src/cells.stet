// Reads the lines of a CSV file that people have typed, and says where a mistake is.
import csv
import unicode

pub data BadInput { file: Text, line: Int, problem: Text }

BadInput is Shown {
  fn text(self) -> Text { "{@file}:{@line}: {@problem}" }
}

// The name of a plot or a variety. Two names are the same if their keys are, whatever their case.
pub data Name { text: Text, key: Text }

pub fn Name.new(text: Str) -> Name { Name { text, key: unicode.name_key(text) } }

// A year has four digits.
pub const first_year = 1000
pub const after_last_year = 10_000

pub type Year = Int where first_year <= it < after_last_year

// One line of a file, with its cells by column name.
pub type Line { pub readonly file: Text, pub readonly number: Int, cells: Map<Text, Text> }

// Passes on each line that isn't blank. The header has to name all of `columns`, so that a
// misspelled one isn't taken for a column of blanks. Its other names may repeat.
pub fn each_line(file: Str, text: Str, columns: [Text], handle: fn(Line) fails BadInput) {
  {
    var reader = csv.reader(text, ',')
    names: List<Text> = if reader.next() {
      reader.row.map(name => name.trim().lower_ascii())
    } else {
      []
    }

    var indexes = Map<Text, Int>()
    for column in columns {
      indexes[column] = names.find(column) else fail BadInput {
        file,
        line: reader.line,
        problem: "the header has no column called {column}",
      }

      if names.count(name => name == column) > 1 {
        fail csv.ParseError { line: reader.line, kind: :duplicate_column }
      }
    }

    while reader.next() {
      if reader.row.all(cell => cell.is_blank()) { continue }
      if reader.row.size != names.size {
        fail csv.ParseError { line: reader.line, kind: :wrong_cell_count }
      }

      var cells = Map<Text, Text>()
      for column, at in indexes { cells[column] = unicode.trim(reader.row[at]) }

      handle(Line { file, number: reader.line, cells })
    }
  } catch csv.ParseError(e) {
    fail BadInput { file, line: e.line, problem: "{e.kind.message()}" }
  }
}

pub fn Line.mistake(self, problem: Str) -> BadInput {
  BadInput { file: @file, line: @number, problem }
}

// The failure for a cell that doesn't hold what its column is for.
pub fn Line.expected(self, column: Str, what: Str) -> BadInput {
  @mistake("{column} should be {what}, but is \"{@cell(column)}\"")
}

pub fn Line.cell(self, column: Str) -> Str {
  @cells.get(column) else panic("only the columns that were asked for are read")
}

pub fn Line.has(self, column: Str) -> Bool { not @cell(column).is_empty() }

pub fn Line.name(self, column: Str) -> Name {
  if not @has(column) { fail @mistake("{column} is blank") }
  Name(@cell(column))
}

pub fn Line.whole_number(self, column: Str) -> u32 {
  if @cell(column).to_int() is some(number) and u32.of(number) is some(fitting) { return fitting }
  fail @expected(column, "a whole number from 0 to {u32.max_value()}")
}

pub fn Line.year(self, column: Str) -> Year {
  if @cell(column).to_int() is some(number) and Year.of(number) is some(year) { return year }
  fail @expected(column, "a year of four digits")
}
