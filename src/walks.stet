// The patterns in which a recorder can walk a plot.
import ./cells { Name, Year }
import ./courses { Course }
import ./planting { Spot }

// The top of a plot is its lowest row, and the left is its lowest position.
pub table Corner | label: Str     | is_bottom: Bool | is_right: Bool {
  top_left       | "top-left"     | false           | false
  top_right      | "top-right"    | false           | true
  bottom_left    | "bottom-left"  | true            | false
  bottom_right   | "bottom-right" | true            | true
}

// The lines that the recorder walks along. A column is the same position in every row.
pub type Lines = rows | columns

// A snake comes back along the next line. A straight walk starts every line from the same side.
pub type Turns = straight | snake

pub data Walk { start: Corner, lines: Lines, turns: Turns }

pub fn Walk.name(self) -> Text { "{@start.label}-{@lines.name}-{@turns.name}" }

// Returns all 16 patterns, with the plainest first.
pub fn all() -> List<Walk> {
  claim every walk: Walk { result.has(walk) }

  var found = List<Walk>()
  for lines in Lines.all {
    for turns in Turns.all {
      for start in Corner.all { found.push(Walk { start, lines, turns }) }
    }
  }

  found
}

// The straight walks that go as this one does on its way out, and on its way back if it's a snake.
pub fn Walk.straight_walks(self) -> [Walk; 2] {
  out = Walk { ..self, turns: :straight }
  if @turns is :straight { return [out, out] }
  [out, Walk { ..out, start: @start.across(@lines) }]
}

// The corner at the other end of the first line.
table Corner.across(self, lines: Lines) -> Corner {
  :top_left     | :rows    => :top_right
  :top_right    | :rows    => :top_left
  :bottom_left  | :rows    => :bottom_right
  :bottom_right | :rows    => :bottom_left
  :top_left     | :columns => :bottom_left
  :top_right    | :columns => :bottom_right
  :bottom_left  | :columns => :top_left
  :bottom_right | :columns => :top_right
}

// A snake either turns at every line, or passes by those where the sheet has no row. Both of its
// ways have the same name.
pub data Way { walk: Walk, passes_empty_lines: Bool = false }
  where not passes_empty_lines or walk.turns is :snake

pub fn Way.name(self) -> Text { @walk.name() }

// Returns the ways of these walks. Those that turn at every line come first, and so win a tie.
pub fn ways_of(patterns: [Walk]) -> List<Way> {
  claim every way: Way { result.has(way) == patterns.has(way.walk) }

  patterns.map(walk => Way { walk })
    + patterns
      .filter(walk => walk.turns is :snake)
      .map(walk => Way { walk, passes_empty_lines: true })
}

pub fn Way.course(self, spots: [Spot]) -> Course {
  claim is_permutation(result.lines.flat_map(line => line), range_list(0, spots.size))

  Course(if @passes_empty_lines { @walk.lines_of(spots) } else { [@walk.route(spots)] })
}

// Returns the indexes of the spots in the order in which this walk passes them, if it turns at
// every line.
pub fn Walk.route(self, spots: [Spot]) -> List<Int> {
  // Every spot is passed once.
  claim is_permutation(result, range_list(0, spots.size))
  claim result.size == spots.size and result.all_distinct(spot => spot)
  claim every spot in result { 0 <= spot < spots.size }

  var route = List<Int>()
  lines = @lines_of(spots)
  for count, line in lines {
    invariant is_permutation(route, lines[..count].flat_map(done => done))

    if @turns is :snake and count % 2 == 1 {
      route.extend(line.reversed())
    } else {
      route.extend(line)
    }
  }

  route
}

// Returns the indexes of each line's spots, all from the starting side.
fn Walk.lines_of(self, spots: [Spot]) -> List<List<Int>> {
  claim is_permutation(result.flat_map(line => line), range_list(0, spots.size))

  var order = List.filled_by(spots.size, index => index)
  prove identical(order, range_list(0, spots.size))
  order.sort_by(index => @line_and_step(spots[index]))
  order.chunks_by(index => @line_and_step(spots[index]).0).map(line => copy line)
}

// Returns which line a spot is on and how far along it, both rising away from the starting corner.
fn Walk.line_and_step(self, spot: Spot) -> (Int, Int) {
  down = if @start.is_bottom { -Int(spot.row) } else { Int(spot.row) }
  across = if @start.is_right { -Int(spot.position) } else { Int(spot.position) }
  match @lines {
    :rows => (down, across)
    :columns => (across, down)
  }
}

// The walks that someone remembers, by the plot's key and the year. None stands for any.
pub type KnownWalks = Map<(Text?, Year?), Walk>

// The walk on a sheet's own line, or else on its plot's, or else on its year's.
pub fn closest(known: KnownWalks, plot: Text, year: Year) -> Walk? {
  known.get((plot, year)) else known.get((plot, none)) else known.get((none, year))
}

// Whether this is the walk that a sheet's closest line gives, or no line covers the sheet.
pub spec fn permits(known: KnownWalks, plot: Text, year: Year, walk: Walk) -> Bool {
  if known.get((plot, year)) is some(own) { return walk == own }
  if known.get((plot, none)) is some(of_plot) { return walk == of_plot }
  if known.get((none, year)) is some(of_year) { return walk == of_year }
  true
}

const columns: List<Text> = ["plot", "year", "walk"]

pub fn read_known(file: Str, text: Str) -> KnownWalks {
  var known = Map<(Text?, Year?), Walk>()
  cells.each_line(file, text, columns, line => {
    plot: Name? = if line.has("plot") { line.name("plot") } else { none }
    year: Year? = if line.has("year") { line.year("year") } else { none }
    covered = match (plot, year) {
      (some(named), some(dated)) => "{named.text} {dated}"
      (some(named), none) => "the whole plot {named.text}"
      (none, some(dated)) => "the whole year {dated}"
      (none, none) => fail line.mistake("plot and year are both blank")
    }

    name = line.cell("walk").lower_ascii()
    patterns = all()
    walk = patterns.first_where(pattern => pattern.name() == name)
      else fail line.expected("walk", "a name such as top-left-rows-snake")
    if known.has((plot?.key, year)) { fail line.mistake("{covered} is listed twice") }
    known[(plot?.key, year)] = walk
  })

  known
}
