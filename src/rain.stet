// The rain gauge's record: a CSV file with the columns `date` and `mm`.
import csv
import time { Date }
import ./book { Season, Tenths }
import ./line_breaks

// More than has ever fallen in a day, anywhere.
pub type Millimeters = Tenths where 0 <= it <= 2000, "has to be from 0 to 2000"

pub data Day { date: Date, mm: Millimeters }

Day is csv.Csv

pub data ListedTwice { date: Date }

ListedTwice is Shown {
  fn text(self) -> Text { "{@date} is listed twice" }
}

// A line that could hide another reading.
pub data RunOnLine { line: Size, reason: Text }

RunOnLine is Shown {
  fn text(self) -> Text { "{@reason}, on line {@line}" }
}

// A run of the season's days that have no reading.
pub data Gap { first: Date, last: Date }

Gap is Shown {
  fn text(self) -> Text {
    "no reading from {@first} to {@last}; check the season's dates, or list dry days with 0"
  }
}

const max_gap_days = 30

pub spec fn is_every_day(days: [Day], season: Season) -> Bool {
  days.size == time.days_between(season.first, season.last) + 1
    and every at, day in days { time.days_between(season.first, day.date) == at }
}

// The lines of the file, whether or not they're within the season.
pub type Readings = Map<Date, Millimeters>

// `from` and `to` are day numbers, and both count.
spec fn has_reading(readings: Readings, from: Int, to: Int) -> Bool {
  any date, _ in readings { from <= date.day_number() <= to }
}

// Any 31 days in a row between these two have a reading.
spec fn is_read_monthly(readings: Readings, from: Int, to: Int) -> Bool {
  every day in from..=to - 30 { has_reading(readings, day, day + 30) }
}

pub spec fn covers(readings: Readings, season: Season) -> Bool {
  first = season.first.day_number()
  last = season.last.day_number()
  is_read_monthly(readings, first, last)
    and (readings.is_empty() or has_reading(readings, first, last))
}

// The gap is a whole run of the season's days without a reading. It's over 30 days or the whole
// season, and no run before it is over 30 days.
spec fn is_gap_to_name(gap: Gap, readings: Readings, season: Season) -> Bool {
  first = season.first.day_number()
  last = season.last.day_number()
  from = gap.first.day_number()
  to = gap.last.day_number()
  first <= from <= to <= last
    and not has_reading(readings, from, to)
    and (from == first or has_reading(readings, from - 1, from - 1))
    and (to == last or has_reading(readings, to + 1, to + 1))
    and (to + 1 - from > 30 or (from == first and to == last))
    and is_read_monthly(readings, first, from - 1)
}

fn decode(text: Str) -> List<Day> {
  csv.decode<Day>(text, ',', csv.RecordOptions { trim_cells: true })
}

fn why_it_runs_on(line: Str) -> Text? {
  // A quote within a quoted cell is doubled, so they all come in pairs.
  if line.count(`"`) % 2 == 1 { return "a quote isn't closed" }
  line_breaks.mistake_in(line)
}

// CSV lets a cell span lines, but here each line has to be a row of its own.
fn check_lines(text: Str) {
  lines = text.lines()
  for at, line in lines {
    reason = why_it_runs_on(line) else continue

    // A mistake that CSV finds by this line is reported first. The lines are joined with CR LF
    // because one may end in a stray CR, which an LF alone would turn into a proper ending.
    _ = decode(lines[..=at].join("\r\n"))
    fail RunOnLine { line: at + 1, reason }
  }
}

fn parse_readings(text: Str) -> Readings {
  check_lines(text)

  var readings = Readings()
  for day in decode(text) {
    if readings.has(day.date) { fail ListedTwice { date: day.date } }
    readings[day.date] = day.mm
  }

  readings
}

// Returns the gap that keeps the readings from covering the season, given the dates of those within
// it. It steps from one reading to the next, and not by days, so that a season of thousands of
// years is refused at once.
fn find_gap(readings: Readings, season: Season, within: [Date]) -> Gap? {
  proved require within == readings.keys().filter(date => season.first <= date <= season.last)
  claim (result is none) == covers(readings, season)
  claim if result is some(gap) { is_gap_to_name(gap, readings, season) }

  first = season.first.day_number()
  last = season.last.day_number()
  days = within.map(date => Int(date.day_number())).sorted()
  prove every day in days { first <= day <= last and has_reading(readings, day, day) }
  prove every date, _ in readings {
    if first <= date.day_number() <= last { days.has(date.day_number()) }
  }

  if days.is_empty() and not readings.is_empty() {
    return Gap { first: season.first, last: season.last }
  }

  // A gap stops at a reading, or at the day after the season.
  stops = days + [last + 1]
  var start: Int = first
  for at, stop in stops {
    invariant start == if at == 0 { first } else { stops[at - 1] + 1 }
    invariant is_read_monthly(readings, first, min(start - 1, last))

    prove not has_reading(readings, start, stop - 1)
    if stop - start > max_gap_days {
      return Gap { first: Date.from_day_number(start), last: Date.from_day_number(stop - 1) }
    }

    start = stop + 1
  }

  none
}

// What the record says of one season.
pub data Rainfall {
  days: List<Day>,      // every day of the season, in order
  last_reading: Date?,  // the latest within the season
  readings_outside: Size,
}

spec fn is_last_reading(given: Date?, readings: Readings, season: Season) -> Bool {
  last = season.last.day_number()
  date = given else return not has_reading(readings, season.first.day_number(), last)
  season.first <= date <= season.last
    and readings.has(date)
    and not has_reading(readings, date.day_number() + 1, last)
}

// A day that the record leaves out was dry, but a record that doesn't cover the season is refused.
pub fn parse(text: Str, season: Season) -> Rainfall {
  claim if succeeds { is_every_day(result.days, season) }
  claim succeeds == any parse_readings(_) returned readings { covers(readings, season) }
  claim every parse_readings(_) returned readings {
    if succeeds {
      every day in result.days { day.mm == (readings.get(day.date) else 0) }
    }
  }

  claim every parse_readings(_) returned readings {
    if succeeds {
      is_last_reading(result.last_reading, readings, season)
        and result.readings_outside
          == readings.keys().count(date => date < season.first or date > season.last)
    }
  }

  readings = parse_readings(text)
  within = readings.keys().filter(date => season.first <= date <= season.last)
  if find_gap(readings, season, within) is some(gap) { fail gap }

  // Without these two, the proof of the last claim needs a long search.
  prove is_last_reading(within.max(), readings, season)
  prove readings.size - within.size
    == readings.keys().count(date => date < season.first or date > season.last)

  Rainfall {
    days: season.first.through(season.last)
      .map(date => Day { date, mm: readings.get(date) else 0 }),
    last_reading: within.max(),
    readings_outside: readings.size - within.size,
  }
}
