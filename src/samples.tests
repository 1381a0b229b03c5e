// Helpers for the tests of several modules.
import ./cells { Name, Year }
import ./sheets { Girth, Row, Status }

pub fn row(
  year: Year,
  girth: Girth?,
  variety: Str = "",
  status: Status = :alive,
  pods: u32 = 1,
) -> Row {
  Row {
    file: "sheet.csv",
    line: 2,
    plot: Name("A"),
    year,
    number: 1,
    variety: if variety.is_empty() { none } else { Name(variety) },
    girth,
    pods,
    status,
  }
}
