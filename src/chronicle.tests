import ./samples
import ./survey { fit_all }

test "a planting takes its place among the censuses" {
  years = [samples.sheet(1999, "A"), samples.sheet(2000, "A"), samples.sheet(2001, "A A")]
  plot = samples.plot("A")
  [timeline] = Chronicle(plot, years, fit_all(plot, years)).timelines else panic("there's one spot")
  expect timeline is [:row(_), :planted(_), :row(_), :unknown(2001)]
}
