// The rain on each of the first three days of September, or else the reason for refusing it.
fn three_days(text: Str) -> Text {
  season = book.parse("season 2026-09-01 to 2026-09-03").season
  days = parse(text, season) catch e { return "{e}" }
  days.map(day => "{day.date.day}:{day.mm}").join(" ")
}

test three_days {
  "date,mm\n"                             => "1:0.0 2:0.0 3:0.0"
  "date,mm\n2026-09-03, 4\n2026-09-01,12.5\n" => "1:12.5 2:0.0 3:4.0"
  "date,mm\n2026-08-31,9\n2026-09-04,9\n" => "1:0.0 2:0.0 3:0.0"
  "date,mm\n2026-09-02,1\n2026-09-02,1\n" => "2026-09-02 is listed twice"
  "date,mm\n2026-09-02,-1\n"              => "mm: has to be from 0 to 2000, on line 2"
  "date,mm\n2026-09-02,2000\n"            => "1:0.0 2:2000.0 3:0.0"
  "date,mm\n2026-09-02,2000.1\n"          => "mm: has to be from 0 to 2000, on line 2"
  "date,mm\n2026-09-02,\n"                => "mm: is empty, but must be a number with at most 1 decimal places, on line 2"
  "2026-09-02,5\n"                        => "date: there's no column with this name (no field matches '2026-09-02' or '5'), on line 1"
  ""                                      => "date: there's no column with this name, on line 1"
}
