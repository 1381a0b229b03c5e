// Helpers for the tests of several modules.
import ./cells { Name, Year }
import ./planting
import ./sheets { FixedWalk, Girth, Row, Status }
import ./walks { Walk }

pub fn row(
  year: Year,
  girth: Girth?,
  variety: Str = "",
  status: Status = :alive,
  pods: u32 = 1,
) -> Row {
  Row {
    file: "sheet.csv",
    line: 2,
    plot: Name("A"),
    year,
    number: 1,
    variety: if variety.is_empty() { none } else { Name(variety) },
    girth,
    pods,
    status,
  }
}

// Returns the map's lines for a plot that's drawn with a word for each row and a letter for each
// variety. A dot is a gap.
pub fn map_of(name: Str, picture: Str, planted: Year = 2000) -> Text {
  var text = ""
  for row_index, word in picture.words().list() {
    for position, letter in word.char_list() {
      planting = if letter == '.' { "," } else { "{letter},{planted}" }
      text.add("{name},{row_index + 1},{position + 1},{planting}\n")
    }
  }

  text
}

// A whole map, of plot A alone.
pub fn map_text(picture: Str) -> Text {
  "plot,row,position,variety,planted\n" + map_of("A", picture)
}

pub fn plot(picture: Str) -> planting.Plot {
  plots = planting.read_map("map.csv", map_text(picture)) catch e { panic("{e}") }
  plots["a"]
}

// Writes a sheet of plot A with a word for each row. That's a variety's letter and maybe a girth in
// centimeters, or a dot for a dead tree. A dash uses up a number without writing a row. A word that
// ends in @3 is pinned to spot 3. `known_walk` is on the sheet's own line.
pub fn sheet(year: Year, words: Str, known_walk: Walk? = none) -> sheets.Sheet {
  var text = "plot,year,number,variety,girth_cm,pods,status\n"
  var pins = List<Int?>()
  for at, whole in words.words().list() {
    if whole == "-" { continue }
    (word, pin) = whole.cut('@')
    pins.push(pin?.to_int())
    rest = if word == "." { ",,,dead" } else { "{word[..1]},{word[1..]},1," }
    text.add("A,{year},{at + 1},{rest}\n")
  }

  var rows = sheets.read_rows("sheet.csv", text) catch e { panic("{e}") }
  for at, edit written in rows { written.pin = pins[at] }

  sheets.Sheet { year, rows, fixed_walk: own_line(known_walk) }
}

pub fn own_line(known_walk: Walk?) -> FixedWalk? {
  FixedWalk { walk: try known_walk, source: :own_line }
}

pub const from_the_left = Walk { start: :top_left, lines: :rows, turns: :straight }

// Every way to put `count` rows on a route of this many stops, in order.
pub fn layouts(stops: Int, count: Int) -> List<List<Int>> {
  if count == 0 { return [[]] }
  if stops < count { return [] }
  layouts(stops - 1, count) + layouts(stops - 1, count - 1).map(layout => layout + [stops - 1])
}
