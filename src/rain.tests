import sim
import ./book_reader

// The rain on each day of the season, or else the reason for refusing it.
fn outcome(text: Str, season: Season) -> Text {
  rainfall = parse(text, season) catch e { return "{e}" }
  rainfall.days.map(day => "{day.date.day}:{day.mm}").join(" ")
}

fn three_days(text: Str) -> Text {
  outcome(text, book_reader.parse("season 2026-09-01 to 2026-09-03").season)
}

test three_days {
  // Which days have which rain.
  "date,mm\n"                             => "1:0.0 2:0.0 3:0.0"
  "date,mm\n2026-09-03, 4\n2026-09-01,12.5\n" => "1:12.5 2:0.0 3:4.0"
  "date,mm\n2026-08-31,9\n2026-09-04,9\n" => "no reading from 2026-09-01 to 2026-09-03; check the season's dates, or list dry days with 0"
  "date,mm\n2026-08-31,9\n2026-09-02,0\n2026-09-04,9\n" => "1:0.0 2:0.0 3:0.0"
  "date,mm\n2026-09-02,1\n2026-09-02,1\n" => "2026-09-02 is listed twice"

  // Amounts and headings.
  "date,mm\n2026-09-02,-1\n"              => "mm: has to be from 0 to 2000, on line 2"
  "date,mm\n2026-09-02,2000\n"            => "1:0.0 2:2000.0 3:0.0"
  "date,mm\n2026-09-02,2000.1\n"          => "mm: has to be from 0 to 2000, on line 2"
  "date,mm\n2026-09-02,\n"                => "mm: is empty, but must be a number with at most 1 decimal places, on line 2"
  "2026-09-02,5\n"                        => "date: there's no column with this name (no field matches '2026-09-02' or '5'), on line 1"
  ""                                      => "date: there's no column with this name, on line 1"
  "date,mm,by\n2026-09-01,,Ana\n"         => "mm: is empty, but must be a number with at most 1 decimal places, on line 2"

  // Lines that could hide another reading.
  "date,mm,\"\n2026-09-01,80,\"\n"        => "a quote isn't closed, on line 1"
  "date,mm,by\n2026-09-01,0,\"\n2026-09-02,8,\"Ana\"\n" => "a quote isn't closed, on line 2"
  "date,mm,by\n2026-09-01,0,\"\r2026-09-02,80,\"\n" => "a line has to end in LF or CR LF, on line 2"
  "date,mm,by\u{2028}2026-09-02,80,Ana\n" => "a line has to end in LF or CR LF, on line 1"
  "date,mm,by\n2026-09-01,-1,\n2026-09-02,8,\"\n" => "mm: has to be from 0 to 2000, on line 2"
  "date,mm\n2026-09-01,1\r\r\n2026-09-02,\"\n" => "a CR isn't followed by an LF, on line 2 (a line has to end in LF or CRLF)"
}

expect parse_readings("date,mm,by\n,,Ana\n") fails csv.RecordError { line: 2, .. }

// The gap that a season is refused for, if there's a reading of 0 on each of these dates.
fn gap_in(season: Str, dates: Str) -> Text {
  text = "date,mm\n" + dates.words().map(date => "{date},0\n").join("")
  _ = parse(text, book_reader.parse("season {season}").season) catch Gap(gap) {
    return "{gap.first} to {gap.last}"
  }

  "accepted"
}

test gap_in {
  // Thirty days and then 31: with only the heading, at the start, in the middle and at the end.
  "2026-09-01 to 2026-09-30", ""                                 => "accepted"
  "2026-09-01 to 2026-10-01", ""                                 => "2026-09-01 to 2026-10-01"
  "2026-09-01 to 2026-10-10", "2026-06-10 2026-10-01"            => "accepted"
  "2026-09-01 to 2026-10-10", "2026-08-31 2026-10-02"            => "2026-09-01 to 2026-10-01"
  "2028-02-01 to 2028-03-10", "2028-03-03 2028-02-01"            => "accepted"
  "2028-02-01 to 2028-03-10", "2028-03-04 2028-02-01"            => "2028-02-02 to 2028-03-03"
  "2026-09-01 to 2026-10-01", "2026-09-01 2027-01-01"            => "accepted"
  "2026-09-01 to 2026-10-02", "2026-09-01 2026-10-03"            => "2026-09-02 to 2026-10-02"

  // The earliest is named, though a later one is longer.
  "2026-09-01 to 2026-12-31", "2026-12-20 2026-09-10 2026-10-12" => "2026-09-11 to 2026-10-11"

  // The ends of the calendar.
  "9999-12-01 to 9999-12-31", "9999-12-31"                       => "accepted"
  "0001-01-01 to 9999-12-31", "0000-01-01"                       => "0001-01-01 to 9999-12-31"
  "0001-01-01 to 9999-12-31", "0001-01-01 9999-12-31"            => "0001-01-02 to 9999-12-30"
}

// A slow model of README.md's rule. It splits the season's days at each reading, and returns the
// first and last days of the run that gets the file refused.
fn refused_run(dates: [Date], season: Season) -> (Date, Date)? {
  days = season.first.through(season.last)
  for run in days.split_where(day => dates.has(day)) {
    if run.size > 30 or (run.size == days.size and not dates.is_empty()) {
      return (run[0], run[run.size - 1])
    }
  }

  none
}

// The days from one mark on the calendar to the next. Half of them are close to the limit.
type Stride = short(ShortStride) | long(LongStride)
type ShortStride = Int where 0 <= it <= 3
type LongStride = Int where 29 <= it <= 33

// A day on which the season may begin or end. `rank` decides the order of the file's lines.
data Mark { stride: Stride, mm: Millimeters?, rank: u8 }
type Marks = List<Mark> where 1 <= it.size <= 12

test "a record is refused just when the model says, and is otherwise taken as it is" (
  marks: Marks,
) {
  var date = Date.of(2027, 12, 1) else panic("that's a date")
  var calendar = List<Date>(), lines = List<(u8, Day)>()
  for mark in marks {
    days: Int = match mark.stride {
      :short(few) => few
      :long(many) => many
    }

    date = date.plus_days(days) else panic("that's long before 9999")
    if mark.mm is some(mm) and not calendar.has(date) { lines.push((mark.rank, Day { date, mm })) }
    calendar.push(date)
  }

  ends = [calendar[Sim.below(calendar.size)], calendar[Sim.below(calendar.size)]].sorted()
  season = Season { first: ends[0], last: ends[1] }
  readings = lines.sorted_by(line => line.0).map(line => line.1)
  text = "date,mm\n" + readings.map(reading => "{reading.date},{reading.mm}\n").join("")

  if refused_run(readings.map(reading => reading.date), season) is some((first, last)) {
    expect outcome(text, season).starts_with("no reading from {first} to {last};")
  } else {
    expect parse(text, season).days
      == season.first.through(season.last)
        .map(day => readings.first_where(reading => reading.date == day)
          else Day { date: day, mm: 0 })
  }
}

// What a last column may hold. A note that isn't sound leaves a quote open or breaks its line.
table Note       | text: Str              | is_sound: Bool {
  empty          | ""                     | true
  name           | "Juan"                 | true
  quoted         | `"Ana, at the gauge"`  | true
  quoted_nothing | `""`                   | true
  quoted_ditto   | `""""`                 | true
  ditto          | `"`                    | false
  opened         | `"Ana`                 | false
  closed         | `Ana"`                 | false
  still_open     | `"Ana""`               | false
  quoted_return  | "\"\r2026-09-29,80,\"" | false
  line_separator | "Juan\u{2028}80"       | false
}

data Row { mm: Millimeters, note: Note, is_quoted: Bool, blank_after: Blank? }

table Blank | text: Str {
  nothing   | ""
  commas    | ",,"
}

type Rows = List<Row> where it.size <= 4

test "each line of accepted rain is one reading, or else the first that isn't is named" (
  heading_note: Note,
  rows: Rows,
) {
  var lines: List<Text> = each([], [""]), expected = Readings(), unsound = List<Int>()
  lines.push("date,mm,{heading_note.text}")
  if not heading_note.is_sound { unsound.push(lines.size) }
  for at, row in rows {
    date = Date.of(2026, 9, at + 1) else panic("September has that day")
    quote = if row.is_quoted { `"` } else { "" }
    expected[date] = row.mm
    lines.push("{date},{quote}{row.mm}{quote},{row.note.text}")
    if not row.note.is_sound { unsound.push(lines.size) }
    if row.blank_after is some(blank) { lines.push(blank.text) }
  }

  ending = each("\n", "\r\n")
  text = "{each("", "\u{feff}")}{lines.join(ending)}{each("", ending)}"
  if unsound.first() is some(line) {
    expect three_days(text).cut_text(" (").0.ends_with(", on line {line}")
  } else {
    expect parse_readings(text) == expected
  }
}
