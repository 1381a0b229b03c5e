// How cocoa trunks grow. All lengths are girths in millimeters.
import ./cells { Year }
import ./sheets { Girth, Row }

pub data Measure { year: Year, girth: Girth }

pub fn measure(row: Row) -> Measure? { Measure { year: row.year, girth: try row.girth } }

// Whether a seedling that was planted out in `since`, or later, could be this thick.
pub fn Measure.could_date_from(self, since: Int) -> Bool { @girth <= 50 + 60 * (@year - since) }

// Whether a trunk would have had to gain more than a seedling could have in all.
pub fn is_impossible_rise(earlier: Measure, later: Measure) -> Bool {
  gain = Girth.of(later.girth - earlier.girth) else return false
  not Measure { year: later.year, girth: gain }.could_date_from(earlier.year)
}

// Whether this is thinner than even a poor tree that was planted in `planted` would be.
pub fn Measure.is_too_thin_for(self, planted: Year) -> Bool {
  @girth < min(10 * (@year - planted), 150)
}

// A tape held at another height can lose a little, but no trunk loses a quarter of its girth.
pub fn has_collapsed(earlier: Girth, later: Girth) -> Bool { later * 4 < earlier * 3 }

// The standard deviation of a trunk's growth between two measures, including the tape's error.
pub fn spread(earlier: Measure, later: Measure) -> Int {
  require earlier.year < later.year

  12 + 8 * (later.year - earlier.year)
}

// How far the growth was from the usual, in tenths of a standard deviation.
pub fn deviation(earlier: Measure, later: Measure) -> Int {
  require earlier.year < later.year

  // A tree puts on 3.5 cm a year until it's 20 cm around, and then 1.5 cm a year.
  years = later.year - earlier.year
  fast_growth = min(35 * years, max(200 - earlier.girth, 0))
  usual = 15 * years + fast_growth * 20 / 35
  (later.girth - earlier.girth - usual).abs() * 10 / spread(earlier, later)
}

// Whether these look like two measures of one trunk.
pub fn is_steady(earlier: Measure, later: Measure) -> Bool {
  require earlier.year < later.year

  deviation(earlier, later) <= 30
}

test "a grown tree gains a little each year" {
  earlier = Measure { year: 2019, girth: 400 }
  expect deviation(earlier, Measure { year: 2021, girth: 430 }) == 0
  expect is_steady(earlier, Measure { year: 2020, girth: each(355, 400, 475) })
  expect not is_steady(earlier, Measure { year: 2020, girth: each(40, 350, 480) })
}

test "a young tree grows fast, and then slows down" {
  earlier = Measure { year: 2019, girth: 130 }
  expect deviation(earlier, Measure { year: 2020, girth: 165 }) == 0
  expect deviation(earlier, Measure { year: 2023, girth: 230 }) == 0
}

test "a seedling is told from an old tree by its size" {
  expect Measure { year: 2020, girth: 110 }.could_date_from(2019)
  expect not Measure { year: 2020, girth: 111 }.could_date_from(2019)
  expect Measure { year: 2020, girth: 149 }.is_too_thin_for(1990)
  expect not Measure { year: 2020, girth: 150 }.is_too_thin_for(1990)
  expect not Measure { year: 2020, girth: 20 }.is_too_thin_for(2018)
  expect has_collapsed(400, 299) and not has_collapsed(400, 300)
}
