// The rain gauge's record: a CSV file with the columns `date` and `mm`.
import csv
import time { Date }
import ./book { Season, Tenths }

// More than has ever fallen in a day, anywhere.
pub type Millimeters = Tenths where 0 <= it <= 2000, "has to be from 0 to 2000"

pub data Day { date: Date, mm: Millimeters }

Day is csv.Csv

pub data ListedTwice { date: Date }

ListedTwice is Shown {
  fn text(self) -> Text { "{@date} is listed twice" }
}

pub spec fn is_every_day(days: [Day], season: Season) -> Bool {
  days.size == time.days_between(season.first, season.last) + 1
    and every at, day in days { time.days_between(season.first, day.date) == at }
}

// The lines of the file, whether or not they're within the season.
pub type Readings = Map<Date, Millimeters>

// `from` and `to` are day numbers, and both count.
spec fn has_reading(readings: Readings, from: Int, to: Int) -> Bool {
  any date, _ in readings { from <= date.day_number() <= to }
}

// Any 31 days in a row between these two have a reading.
spec fn is_read_monthly(readings: Readings, from: Int, to: Int) -> Bool {
  every day in from..=to - 30 { has_reading(readings, day, day + 30) }
}

pub spec fn covers(readings: Readings, season: Season) -> Bool {
  first = season.first.day_number()
  last = season.last.day_number()
  is_read_monthly(readings, first, last)
    and (readings.is_empty() or has_reading(readings, first, last))
}

fn parse_readings(text: Str) -> Readings {
  var readings = Readings()
  for day in csv.decode<Day>(text, ',', csv.RecordOptions { trim_cells: true }) {
    if readings.has(day.date) { fail ListedTwice { date: day.date } }
    readings[day.date] = day.mm
  }

  readings
}

// Returns every day of the season, in order. A day that the record leaves out was dry.
pub fn parse(text: Str, season: Season) -> List<Day> {
  claim if succeeds { is_every_day(result, season) }
  claim succeeds == any parse_readings(_) returned readings { covers(readings, season) }

  readings = parse_readings(text)
  season.first.through(season.last).map(date => Day { date, mm: readings.get(date) else 0 })
}
