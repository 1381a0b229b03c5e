// What stays true while sheets are fitted, and the lemma that puts a planting among the censuses.
part of survey

spec fn is_before(event: Event, planted: Year?) -> Bool {
  event.year() is some(seen) and planted is some(year) and seen < year
}

proof fn earlier_events_come_first(timeline: [Event], planted: Year?) {
  require history.is_in_order(timeline), ends_before(timeline, 10_000)
  decreases timeline.size

  spec earlier = timeline.count(event => is_before(event, planted))
  claim every i, event in timeline { (i < earlier) == is_before(event, planted) }

  if timeline.size > 0 {
    earlier_events_come_first(timeline[..timeline.size - 1], planted)
  }
}

spec fn holds_flawed_sheets(fits: [Fit], flaws: [SheetReason?]) -> Bool {
  fits.size == flaws.size and every at, flaw in flaws {
    if flaw is not none { fits[at].held is not none }
  }
}

spec fn is_placed_if_pinned(found: Fit, sheet: Sheet, flaw: SheetReason?) -> Bool {
  if sheet.is_all_pinned() and flaw is none { found.is_as_pinned(sheet) }
}

spec fn places_pinned_sheets(fits: [Fit], years: [Sheet], flaws: [SheetReason?]) -> Bool {
  fits.size == years.size
    and flaws.size == years.size
    and every at, sheet in years { is_placed_if_pinned(fits[at], sheet, flaws[at]) }
}
