// The planting map, which says what was planted at each position of each plot.
import ./cells { Name, Year }

// A tree as the map gives it.
pub data Planting { variety: Name?, year: Year? }

// A planting position. One with no planting is a gap on the map.
pub data Spot { row: u32, position: u32, planting: Planting? }

// The rest of the program refers to a spot by its index in `spots`, which go row by row.
pub data Plot { name: Name, spots: List<Spot> }

const columns: List<Text> = ["plot", "row", "position", "variety", "planted"]

// Returns the plots by the keys of their names.
pub fn read_map(file: Str, text: Str) -> Map<Text, Plot> {
  var plots = Map<Text, Plot>(), listed = Set<(Text, u32, u32)>()
  cells.each_line(file, text, columns, line => {
    name = line.name("plot")
    spot = Spot {
      row: line.whole_number("row"),
      position: line.whole_number("position"),
      planting: read_planting(line),
    }

    if not listed.add((name.key, spot.row, spot.position)) {
      fail line.mistake("row {spot.row}, position {spot.position} of {name.text} is listed twice")
    }

    plots.get_or_insert(name.key, Plot { name, spots: [] }).spots.push(spot)
  })

  for _, edit plot in plots { plot.spots.sort_by(spot => (spot.row, spot.position)) }

  plots
}

fn read_planting(line: cells.Line) -> Planting? {
  if not line.has("variety") and not line.has("planted") { return none }
  Planting {
    variety: if line.has("variety") { line.name("variety") } else { none },
    year: if line.has("planted") { line.year("planted") } else { none },
  }
}
