// What stays true while sheets are fitted.
part of survey

spec fn holds_flawed_sheets(fits: [Fit], flaws: [SheetReason?]) -> Bool {
  fits.size == flaws.size and every at, flaw in flaws {
    if flaw is not none { fits[at].held is not none }
  }
}

spec fn is_placed_if_pinned(found: Fit, sheet: Sheet, flaw: SheetReason?) -> Bool {
  if sheet.is_all_pinned() and flaw is none { found.is_as_pinned(sheet) }
}

spec fn places_pinned_sheets(fits: [Fit], years: [Sheet], flaws: [SheetReason?]) -> Bool {
  fits.size == years.size
    and flaws.size == years.size
    and every at, sheet in years { is_placed_if_pinned(fits[at], sheet, flaws[at]) }
}
