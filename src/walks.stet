// The patterns in which a recorder can walk a plot.
import ./cells { Year }
import ./planting { Spot }

// The top of a plot is its lowest row, and the left is its lowest position.
pub table Corner | label: Str     | is_bottom: Bool | is_right: Bool {
  top_left       | "top-left"     | false           | false
  top_right      | "top-right"    | false           | true
  bottom_left    | "bottom-left"  | true            | false
  bottom_right   | "bottom-right" | true            | true
}

// The lines that the recorder walks along. A column is the same position in every row.
pub type Lines = rows | columns

// A snake comes back along the next line. A straight walk starts every line from the same side.
pub type Turns = straight | snake

pub data Walk { start: Corner, lines: Lines, turns: Turns }

pub fn Walk.name(self) -> Text { "{@start.label}-{@lines.name}-{@turns.name}" }

// Returns all 16 patterns, with the plainest first.
pub fn all() -> List<Walk> {
  claim every walk: Walk { result.has(walk) }

  var found = List<Walk>()
  for lines in Lines.all {
    for turns in Turns.all {
      for start in Corner.all { found.push(Walk { start, lines, turns }) }
    }
  }

  found
}

// Returns the indexes of the spots in the order in which this walk passes them.
pub fn Walk.route(self, spots: [Spot]) -> List<Int> {
  // Every spot is passed once.
  claim is_permutation(result, range_list(0, spots.size))
  claim result.size == spots.size and result.all_distinct(spot => spot)
  claim every spot in result { 0 <= spot < spots.size }

  var order = List.filled_by(spots.size, index => index), route = List<Int>()
  prove identical(order, range_list(0, spots.size))
  order.sort_by(index => @line_and_step(spots[index]))
  lines = order.chunks_by(index => @line_and_step(spots[index]).0)
  for count, line in lines {
    invariant is_permutation(route, lines[..count].flat_map(done => done))

    if @turns is :snake and count % 2 == 1 {
      route.extend(line.reversed())
    } else {
      route.extend(line)
    }
  }

  route
}

// Returns which line a spot is on and how far along it, both rising away from the starting corner.
fn Walk.line_and_step(self, spot: Spot) -> (Int, Int) {
  down = if @start.is_bottom { -Int(spot.row) } else { Int(spot.row) }
  across = if @start.is_right { -Int(spot.position) } else { Int(spot.position) }
  match @lines {
    :rows => (down, across)
    :columns => (across, down)
  }
}

// The walks that someone remembers, by the plot's key and the year.
pub type KnownWalks = Map<(Text, Year), Walk>

const columns: List<Text> = ["plot", "year", "walk"]

pub fn read_known(file: Str, text: Str) -> KnownWalks {
  var known = Map<(Text, Year), Walk>()
  cells.each_line(file, text, columns, line => {
    plot = line.name("plot")
    year = line.year("year")
    name = line.cell("walk").lower_ascii()
    patterns = all()
    walk = patterns.first_where(pattern => pattern.name() == name)
      else fail line.expected("walk", "a name such as top-left-rows-snake")
    if known.has((plot.key, year)) { fail line.mistake("{plot.text} {year} is listed twice") }
    known[(plot.key, year)] = walk
  })

  known
}
