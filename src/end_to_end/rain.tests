// The rain file: what it may hold, which gaps are refused, and what the report says of it.
import server/scenarios
import ../old_book { OldBook, Soil }
import ../rain { Millimeters }
import ./helpers { compare, no_reading, refused, spring_book, spring_rain, whole_report }

with scenarios

const five_day_book = """
  season 2026-10-01 to 2026-10-05
  pasture Bajo 50 ha 1500 kg/ha rest 30
  herd Cria in Bajo 40 cows
  """

const december_book = """
  season 2026-12-01 to 2026-12-31
  pasture Bajo 100 ha 900 kg/ha rest 30
  pasture Casa 50 ha 1500 kg/ha rest 30
  herd Cria in Bajo 150 cows
  """

fn from_september_to(last: Str) -> Text {
  """
    season 2026-09-01 to {last}
    pasture Bajo 90 ha 1500 kg/ha rest 30
    pasture Cerro 120 ha 1200 kg/ha rest 40
    herd Cria in Bajo 80 cows
    """
}

test "the rain may have other columns, and quoted cells" {
  rain_text = """
    date,mm,by
    2026-12-20,60,"Ana, at the ""new"" gauge"
    2025-12-08,80,
    2027-01-02,5,Juan
    2026-12-01,0,Juan
    """
  lines = whole_report("rain_with_other_columns.out", december_book, rain_text)
  expect lines[0].ends_with("with 60.0 mm of rain")
}

test "ditto marks don't swallow a reading" {
  rain_text = """
    date,mm,by
    2026-12-01,0,Juan
    2026-12-05,0,"
    2026-12-08,80,"
    2026-12-20,60,Ana
    """
  expect compare(december_book, rain_text) == refused(1, "rain: a quote isn't closed, on line 3")
}

test "a lone CR in a quoted cell doesn't swallow a reading" {
  rain_text = "date,mm,by\n2026-10-01,4,Juan\n\n2026-10-02,0,\"Ana\r2026-10-03,80,Ana\"\n"
  expect compare(five_day_book, rain_text)
    == refused(1, "rain: a line has to end in LF or CR LF, on line 4")
}

test "a wrong reading is reported before a ditto mark below it" {
  rain_text = """
    date,mm,by
    2026-10-01,4,Juan
    2026-10-02,-1,Juan
    2026-10-03,0,Ana
    2026-10-04,8,"
    """
  expect compare(five_day_book, rain_text)
    == refused(1, "rain: mm: has to be from 0 to 2000, on line 3")
}

test "a rain file with only its heading will do for thirty days" {
  lines = whole_report("rain_with_only_a_heading.out", from_september_to("2026-09-30"), "date,mm\n")
  expect lines[1].ends_with("no rain reading")
}

test "a drought is reported if a 0 follows every thirty days without a reading" {
  drought = "date,mm\n2026-11-01,0\n2026-06-10,40\n2026-10-01,0\n"
  lines = whole_report("rain_in_a_drought.out", from_september_to("2026-12-01"), drought)
  expect lines[0].ends_with("with 0.0 mm of rain")
}

test "31 days without a reading are refused, and so is another year's file" {
  unsorted = "date,mm\n2026-12-20,14\n2026-09-10,25\n2026-10-12,0\n"
  expect compare(from_september_to("2026-12-31"), unsorted)
    == no_reading("2026-09-11", "2026-10-11")
  expect compare(from_september_to("2026-10-10"), "date,mm\n2026-08-31,20\n2026-10-02,12\n")
    == no_reading("2026-09-01", "2026-10-01")
  expect compare(from_september_to("2026-09-10"), "date,mm\n2025-09-04,22\n")
    == no_reading("2026-09-01", "2026-09-10")
}

test "last year's rain isn't read as a drought" {
  expect compare(spring_book, spring_rain.replace("2026", "2025"))
    == no_reading("2026-09-01", "2026-11-30")
}

test "a rain record that stops early isn't read as a drought" {
  expect compare(spring_book, "date,mm\n2026-09-04,22\n2026-09-13,8.5\n2026-09-22,41\n")
    == no_reading("2026-09-23", "2026-11-30")
}

test "a season whose last year is mistyped isn't replayed" {
  for last in ["2027-11-30", "2062-11-30", "9026-11-30"] {
    expect compare(spring_book.replace("to 2026-11-30", "to {last}"), spring_rain)
      == no_reading("2026-11-22", last)
  }

  expect Soil.grow never called and OldBook.replay_season never called
}

test "a reading whose year is mistyped shows as outside the season" {
  printed = compare(december_book, "date,mm\n2026-12-01,0\n2025-12-08,80\n2026-12-20,60\n").stdout
  expect printed.lines()[1]
    == "As of the end of 2026-12-31; last rain reading 2026-12-20; 1 outside the season"
}

test "the report says which day it means by now" {
  january = "season 2027-01-01 to 2027-01-31\npasture Casa 50 ha 1500 kg/ha rest 30 owed 30"
  lines = compare(january, "date,mm\n2027-01-05,10\n").stdout.lines()
  expect lines.count(line => line.ends_with(" now")) == 2
  expect lines[1] == "As of the end of 2027-01-31; last rain reading 2027-01-05"
}

// A day from 2026-12-29 to 2027-01-05. There are few, so that readings often fall at a season's
// ends.
type NearNewYear = Int where -3 <= it <= 4

fn date_at(offset: NearNewYear) -> Text {
  if offset < 0 { "2026-12-{32 + offset}" } else { "2027-01-0{1 + offset}" }
}

test "every report gives its last day, its last reading, and how many it left out" (
  ends: [NearNewYear; 2],
  listed: List<(NearNewYear, Millimeters)>,
) {
  first = min(ends[0], ends[1])
  last = max(ends[0], ends[1])
  readings = Map.of_pairs(listed)
  used = readings.keys().filter(day => first <= day <= last)

  var expected = "As of the end of {date_at(last)}; "
  expected += if used.max() is some(day) {
    "last rain reading {date_at(day)}"
  } else {
    "no rain reading"
  }

  if used.size < readings.size {
    expected += "; {readings.size - used.size} outside the season"
  }

  outcome = compare(
    "season {date_at(first)} to {date_at(last)}",
    "date,mm\n" + readings.map((day, mm) => "{date_at(day)},{mm}\n").join(""),
  )
  if used.is_empty() and not readings.is_empty() {
    expect outcome == no_reading(date_at(first), date_at(last))
  } else {
    expect outcome.stdout.lines()[1] == expected
  }
}
