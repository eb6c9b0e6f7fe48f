// These tests run the real main on a simulated machine, with the real Python.
import server/scenarios { CommandResult, run_command, write_file }
import ./end_to_end/helpers {
  compare, refused, report_lines, small_ranch, spring_book, spring_rain,
}
import ./old_book { Soil }

with scenarios

// Runs the command on a new machine, which has these two files as `book` and `rain`.
pub fn run_herds(arguments: Str, book_text: Str, rain_text: Str) -> CommandResult {
  var outcome = CommandResult {}
  scenarios.run(main, autostart: false, () => {
    write_file("book", book_text)
    write_file("rain", rain_text)
    outcome = run_command(arguments)
  })

  outcome
}

const spring_report: Str = embed "../example/spring.out"

test "the example season" {
  expect compare(spring_book, spring_rain) == CommandResult { stdout: spring_report }
}

test "a pasture is ready on the day after the last that it's owed" {
  lines = report_lines(small_ranch)
  expect lines.has("C old - 0 20 1 2026-10-22") and lines.has("new - 0 20 1 2026-10-22")
  expect lines.last() == "The old book missed nothing."
  expect report_lines("season 9999-12-31 to 9999-12-31\npasture A 1 ha 0 kg/ha rest 1 owed 2")
    .has("new - 0 1 1 after 9999")
}

test "a ready date warns of an open gate to ground that's owed rest for longer" {
  lines = report_lines("""
    season 2026-10-01 to 2026-10-20
    pasture B 10 ha 1500 kg/ha rest 30 owed 22
    pasture C 10 ha 1500 kg/ha rest 30 owed 90
    pasture D 10 ha 1500 kg/ha rest 30 owed 90
    2026-10-01 open B C
    2026-10-01 open C D
    """)
  expect lines.filter(line => line.starts_with("new ")) == [
    "new - 0 20 2 2026-10-23, but open to C",
    "new - 0 20 70 2026-12-30",
    "new - 0 20 70 2026-12-30",
  ]
}

test "the old book's move is refused if cattle are grazing there through a gate" {
  lines = report_lines("{small_ranch}\n2026-10-20 open A B")
  expect lines.has("new light 17 0 30 in use, through a gate")
  expect lines.has("Cria old A 30 cows B? NO: it's owed 30 days of rest")
  expect lines.has("new A 30 cows stay")
}

test "the old book's move is refused if it leads to a pasture that's owed rest" {
  lines = report_lines("{small_ranch}\n2026-10-20 open B C")
  expect lines.has("new - 0 20 0 now, but open to C")
  expect lines.has("Cria old A 30 cows B? NO: it's open to C, which is owed rest")
  expect lines.has("new A 30 cows should move, but has nowhere to go")
}

test "herds that only one book has are shown, with the reason" {
  entries = """
    2026-10-02 split Lote from Cria 5 cows
    2026-10-03 mix Lote into Cria entered 2026-10-21
    2026-10-04 split Punta from Cria 1 cow entered 2026-10-25
    2026-10-05 move Punta to B
    """
  lines = report_lines("{small_ranch}\n{entries}")
  expect lines.has("new - no such herd") and lines.has("Punta old - no such herd")
  expect lines.last_items(3) == [
    "line 7 2026-10-03 mix Lote into Cria entered after the season",
    "line 8 2026-10-04 split Punta from Cria entered after the season",
    "line 9 2026-10-05 move Punta to B skipped: it didn't fit its herds",
  ]
}

test "a single day is called a day" {
  lines = report_lines("""
    season 2026-10-01 to 2026-10-03
    pasture A 10 ha 800 kg/ha rest 30
    pasture B 10 ha 1500 kg/ha rest 1
    herd Cria in A 30 cows
    2026-10-01 split Lote from Cria 1 cow entered 2026-10-02
    2026-10-01 mix Lote into Cria entered 2026-10-03
    2026-10-03 open A B
    """)
  expect lines.has("Cria old A 30 cows B? NO: it's owed 1 day of rest")
  expect lines.has("line 5 2026-10-01 split Lote from Cria counted 1 day late")

  // What's entered on the last day is still within the season.
  expect lines.has("line 6 2026-10-01 mix Lote into Cria counted 2 days late")
}

test "each book's rows show its own herds, in order of name" {
  lines = report_lines("""
    season 2026-10-01 to 2026-10-01
    pasture A 10 ha 1500 kg/ha rest 30
    pasture B 10 ha 1500 kg/ha rest 30
    herd Toros in A 2 bulls
    2026-10-01 split Lote from Toros 1 bull entered 2026-10-02
    2026-10-01 move Toros to B entered 2026-10-02
    2026-10-01 move Lote to B entered 2026-10-02
    """)
  expect lines[4..22] == [
    "Grass, in kg of dry matter a hectare",
    "Pasture Old New Difference",
    "A 1517 1520 +3",
    "B 1520 1517 -3",
    "",
    "Rest, in days",
    "Pasture Book Grazed kg/ha Rested Owed Ready",
    "A old light 2 0 30 in use",
    "new - 0 0 0 now",
    "B old - 0 1 0 now",
    "new light 2 0 30 in use",
    "",
    "Next moves (follow the new book)",
    "Herd Book In Cattle Next move",
    "Lote old - no such herd",
    "new B 1 bull stay",
    "Toros old A 2 bulls stay",
    "new B 1 bull stay",
  ]
}

test "a single kilogram shows, as grazing and as a difference" {
  lines = report_lines("""
    season 2026-10-01 to 2026-10-01
    pasture A 1 ha 1500 kg/ha rest 30
    pasture B 1 ha 500 kg/ha rest 30
    herd Guacho in A 1 calf
    2026-10-01 open A B
    """)
  expect lines.has("A 1516 1517 +1") and lines.has("new light 1 0 30 in use, through a gate")
}

test "a book with nothing in it but a season" {
  expect report_lines("season 2026-10-01 to 2026-10-01").has("No cattle")
}

test "a missing file or a wrong command line is refused" {
  expect run_herds("book missing", small_ranch, "")
    == refused(2, "\"missing\": no such file or folder")
  expect run_herds("book", small_ranch, "").exit_code == 2
}

test "an error in Python ends the run, and nothing is printed" {
  OldBook.replay_season.answer_next(glue.LibraryError { message: "boom" })
  expect compare(small_ranch) == refused(4, "the old book failed: boom")

  Soil.grow.answer_next(glue.LibraryError { message: "no growth" })
  expect compare(small_ranch) == refused(4, "the old book failed: no growth")
}

test "a pasture named entered can come first in a gate" {
  book_text = """
    season 2026-09-01 to 2026-09-10
    pasture entered 10 ha 1500 kg/ha rest 30
    pasture Bajo 50 ha 2000 kg/ha rest 30
    herd Cria in Bajo 15 cows
    2026-09-02 open entered Bajo
    2026-09-04 close entered Bajo entered 2026-09-06
    2026-09-07 open entered Bajo entered 2026-09-08
    2026-09-08 close entered Bajo
    """
  expected = """
    Season 2026-09-01 to 2026-09-10, with 0.0 mm of rain
    As of the end of 2026-09-10; no rain reading
    Cattle: 15 cows

    Grass, in kg of dry matter a hectare
    Pasture   Old   New  Difference
    entered  1610  1604          -6
    Bajo     2078  2079          +1

    Rest, in days
    Pasture  Book  Grazed  kg/ha  Rested  Owed  Ready
    entered  old   -           0      10     0  now
             new   light       6       2    28  2026-10-09
    Bajo     old   light      30       0    30  in use
             new   light      28       0    30  in use

    Next moves (follow the new book)
    Herd  Book  In    Cattle   Next move
    Cria  old   Bajo  15 cows  stay
          new   Bajo  15 cows  stay

    What the old book missed
    line 5  2026-09-02  open entered Bajo   it knows nothing of gates
    line 6  2026-09-04  close entered Bajo  it knows nothing of gates
    line 7  2026-09-07  open entered Bajo   it knows nothing of gates
    line 8  2026-09-08  close entered Bajo  it knows nothing of gates
    """
  expect compare(book_text) == CommandResult { stdout: "{expected}\n" }
}
