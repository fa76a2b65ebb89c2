fn moment(text: Str) -> Moment { time.parse(text) else panic("that isn't a time") }

test "a moment is rounded down or up to a half hour" {
  for (given, down, up) in [
    ("2027-03-01T09:00:00Z", "2027-03-01T09:00:00Z", "2027-03-01T09:00:00Z"),
    ("2027-03-01T09:00:00.001Z", "2027-03-01T09:00:00Z", "2027-03-01T09:30:00Z"),
    ("2027-03-01T11:59:00+12:00", "2027-02-28T23:30:00Z", "2027-03-01T00:00:00Z"),
    ("1969-12-31T23:45:00Z", "1969-12-31T23:30:00Z", "1970-01-01T00:00:00Z"),
  ] {
    expect "{start_of(slot_at(moment(given)))}" == down
    expect "{start_of(slot_from(moment(given)))}" == up
  }
}

expect Span { start: 1, end: 3 }.overlaps(Span { start: 2, end: 4 })
expect not Span { start: 1, end: 3 }.overlaps(Span { start: 3, end: 4 })
