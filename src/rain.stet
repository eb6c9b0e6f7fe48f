// The rain gauge's record: a CSV file with the columns `date` and `mm`.
import csv
import time { Date }
import ./book { Season, Tenths }

// More than has ever fallen in a day, anywhere.
pub type Millimeters = Tenths where 0 <= it <= 2000, "has to be from 0 to 2000"

pub data Day { date: Date, mm: Millimeters }

Day is csv.Csv

pub data ListedTwice { date: Date }

ListedTwice is Shown {
  fn text(self) -> Text { "{@date} is listed twice" }
}

pub spec fn is_every_day(days: [Day], season: Season) -> Bool {
  days.size == time.days_between(season.first, season.last) + 1
    and every at, day in days { time.days_between(season.first, day.date) == at }
}

// Returns every day of the season, in order. A day that the record leaves out was dry.
pub fn parse(text: Str, season: Season) -> List<Day> {
  claim if succeeds { is_every_day(result, season) }

  var readings = Map<Date, Millimeters>()
  for day in csv.decode<Day>(text, ',', csv.RecordOptions { trim_cells: true }) {
    if readings.has(day.date) { fail ListedTwice { date: day.date } }
    readings[day.date] = day.mm
  }

  season.first.through(season.last).map(date => Day { date, mm: readings.get(date) else 0 })
}
