// The planting map, which says what was planted at each position of each plot.
import unicode
import ./cells { Name, Year }

// A tree as the map gives it.
pub data Planting { variety: Name?, year: Year? }

// A planting position. One with no planting is a gap on the map.
pub data Spot { row: u32, position: u32, planting: Planting? }

// Whether the map has a tree here by that year's census. One with no year is there from the start.
pub fn Spot.is_planted_by(self, year: Year) -> Bool {
  planted = @planting else return false
  planted.year is not some(since) or since <= year
}

// The rest of the program refers to a spot by its index in `spots`, which go row by row.
pub data Plot { name: Name, spots: List<Spot> }

pub fn Plot.find_spot(self, row: u32, position: u32) -> Int? {
  at = @spots.partition_point(spot => (spot.row, spot.position) < (row, position))
  spot = try @spots.get(at)
  if spot.row == row and spot.position == position { at } else { none }
}

pub spec fn Plot.lists_each_spot_once(self) -> Bool {
  @spots.all_distinct(spot => (spot.row, spot.position))
}

// Whether no position is listed twice, and no two plots are spelled alike.
pub spec fn is_map(plots: Map<Text, Plot>) -> Bool {
  every key, plot in plots {
    plot.name.key == key
      and plot.lists_each_spot_once()
      and every other_key, other in plots { other_key == key or other.name.text != plot.name.text }
  }
}

const columns: List<Text> = ["plot", "row", "position", "variety", "planted"]

// Returns the plots by the keys of their names.
pub fn read_map(file: Str, text: Str) -> Map<Text, Plot> {
  claim if succeeds { is_map(result) }

  var plots = Map<Text, Plot>(), listed = Set<(Text, u32, u32)>()
  cells.each_line(file, text, columns, line => {
    invariant every key, plot in plots { plot.name.key == key and plot.lists_each_spot_once() }
    invariant every key, plot in plots { unicode.name_key(plot.name.text) == key }
    invariant every key, plot in plots {
      every spot in plot.spots { listed.has((key, spot.row, spot.position)) }
    }

    name = line.name("plot")
    spot = Spot {
      row: line.whole_number("row"),
      position: line.whole_number("position"),
      planting: read_planting(line),
    }

    if not listed.add((name.key, spot.row, spot.position)) {
      fail line.mistake("row {spot.row}, position {spot.position} of {name.text} is listed twice")
    }

    plots.get_or_insert(name.key, Plot { name, spots: [] }).spots.push(spot)
  })

  for _, edit plot in plots { plot.spots.sort_by(spot => (spot.row, spot.position)) }

  plots
}

fn read_planting(line: cells.Line) -> Planting? {
  if not line.has("variety") and not line.has("planted") { return none }
  Planting {
    variety: if line.has("variety") { line.name("variety") } else { none },
    year: if line.has("planted") { line.year("planted") } else { none },
  }
}
