// Mistakes in the files, and which is reported first. rain.tests has the rain's own rules.
import server/scenarios { CommandResult }
import ./helpers { compare, light_shower, no_reading, one_shower, refused, small_ranch }

with scenarios

test "bad input is named, and nothing is printed" {
  expect compare("{small_ranch}\n2026-10-02 move Cria to Z")
    == refused(1, "book: line 6: no pasture named Z is listed above this line")
  expect compare("{small_ranch}\n2026-10-02 split Lote from Cria 31 cows")
    == refused(1, "book: line 6: Cria has only 30 cows on that day")
  expect compare("{small_ranch}\n2026-10-02 split Lote from Cria 30 cows")
    == refused(1, "book: line 6: the split would leave no cattle in Cria")
  expect compare("{small_ranch}\n2026-10-02 split Cria from Cria 1 cow")
    == refused(1, "book: line 6: there's already a herd named Cria on that day")
  expect compare("{small_ranch}\n2026-10-02 mix Cria into Cria")
    == refused(1, "book: line 6: Cria can't be mixed into itself")
  expect compare(small_ranch, "date,mm\n2026-10-02,1\n2026-10-02,2")
    == refused(1, "rain: 2026-10-02 is listed twice")
}

// These lines begin at the book's fourth.
fn refusal_of(lines: [Text]) -> CommandResult {
  opening = """
    season 2026-10-01 to 2026-10-10
    pasture Bajo 20 ha 1500 kg/ha rest 10
    pasture Cerro 30 ha 1400 kg/ha rest 10
    """
  compare("{opening}\n{lines.join("\n")}", one_shower)
}

test "a change of stock that can't have happened is refused, with its line" {
  steers = "herd Novillos in Bajo 10 steers"
  expect refusal_of([
    steers,
    "2026-10-06 bought Novillos 20 steers",
    "2026-10-05 sold Novillos 15 steers entered 2026-10-08",
  ]) == refused(1, "book: line 6: Novillos has only 10 steers on that day")
  expect refusal_of([
    "herd Cria in Bajo 10 cows 2 bulls",
    "2026-10-04 sold Cria 10 cows",
    "2026-10-04 born Cria 3 calves",
  ]) == refused(1, "book: line 6: Cria has no cow or heifer on that day")
  expect refusal_of([
    steers,
    "2026-10-04 sold Novillos 10 steers",
    "2026-10-05 bought Novillos 12 steers",
  ]) == refused(1, "book: line 6: there's no herd named Novillos on that day")
  expect refusal_of([steers, "2026-10-04 reclass Novillos 4 steers as cows"])
    == refused(1, "book: line 5: steers can't become cows")
  expect refusal_of([steers, "2026-10-04 bought Novillos in Cerro 1 steer"])
    == refused(1, "book: line 5: there's already a herd named Novillos on that day")
}

test "a wrong preference is refused, with its line" {
  opening = """
    season 2026-10-01 to 2026-10-05
    pasture Bajo 20 ha 850 kg/ha rest 30
    pasture Casa 30 ha 1500 kg/ha rest 30
    pasture Fondo 80 ha 1800 kg/ha rest 30
    herd Cria in Bajo 100 cows
    """
  death = "2026-10-03 died Cria 1 cow"
  expect compare("{opening}\nprefer Cría Casa\n{death}", light_shower)
    == refused(1, "book: line 6: nothing in the book starts a herd named Cría")
  expect compare("{opening}\n{death}\nprefer Cria Casa Monte", light_shower)
    == refused(1, "book: line 7: no pasture named Monte is listed above this line")
  expect compare("{opening}\nprefer Cria Casa\n\nprefer Cria Fondo", light_shower)
    == refused(1, "book: line 8: Cria already has a `prefer` line")
}

test "grazing can't be carried over with no rest owed" {
  book_text = """
    season 2026-10-01 to 2026-10-02
    pasture Bajo 100 ha 1925 kg/ha rest 30 owed 60 grazed 1000000
    pasture Casa 100 ha 1719 kg/ha rest 30 owed 0 grazed 1
    herd Cria in Bajo 250 cows
    """
  expect compare(book_text)
    == refused(1, "book: line 3: a pasture that's owed no rest has no grazing to carry over")
}

test "a bad line or a repeated date is reported before a gap in the rain" {
  last_year = "date,mm\n2025-10-02,1\n"
  expect compare("{small_ranch}\n2026-10-02 move Cria to Z", last_year)
    == refused(1, "book: line 6: no pasture named Z is listed above this line")
  expect compare("{small_ranch}\nprefer Lote B", last_year)
    == refused(1, "book: line 6: nothing in the book starts a herd named Lote")
  expect compare(small_ranch, "{last_year}2025-10-03,-1")
    == refused(1, "rain: mm: has to be from 0 to 2000, on line 3")
  expect compare(small_ranch, "{last_year}2025-10-02,1")
    == refused(1, "rain: 2025-10-02 is listed twice")

  // This line can be read. Only a replay would show that it can't have happened.
  expect compare("{small_ranch}\n2026-10-02 close A B", last_year)
    == no_reading("2026-10-01", "2026-10-20")
}
