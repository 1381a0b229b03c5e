// The lemma that puts a planting among the censuses.
part of chronicle

spec fn is_before(event: Event, planted: Year?) -> Bool {
  event.year() is some(seen) and planted is some(year) and seen < year
}

proof fn earlier_events_come_first(timeline: [Event], planted: Year?) {
  require history.is_in_order(timeline), ends_before(timeline, after_last_year)
  decreases timeline.size

  spec earlier = timeline.count(event => is_before(event, planted))
  claim every i, event in timeline { (i < earlier) == is_before(event, planted) }

  if timeline.size > 0 {
    earlier_events_come_first(timeline[..timeline.size - 1], planted)
  }
}
