// The tables that every report has: grass, rest, next moves and what the old book missed.
import server/scenarios
import ./helpers { report_lines, small_ranch, whole_report }

with scenarios

test "a book with nothing in it but a season" {
  expect report_lines("season 2026-10-01 to 2026-10-01").has("No cattle")
}

test "each book's rows show its own herds, in order of name" {
  lines = report_lines("""
    season 2026-10-01 to 2026-10-01
    pasture A 10 ha 1500 kg/ha rest 30
    pasture B 10 ha 1500 kg/ha rest 30
    herd Toros in A 2 bulls
    2026-10-01 split Lote from Toros 1 bull entered 2026-10-02
    2026-10-01 move Toros to B entered 2026-10-02
    2026-10-01 move Lote to B entered 2026-10-02
    """)
  expect lines[4..22] == [
    "Grass, in kg of dry matter a hectare",
    "Pasture Old New Difference",
    "A 1517 1520 +3",
    "B 1520 1517 -3",
    "",
    "Rest, in days",
    "Pasture Book Grazed kg/ha Rested Owed Ready",
    "A old light 2 0 30 in use",
    "new - 0 0 0 now",
    "B old - 0 1 0 now",
    "new light 2 0 30 in use",
    "",
    "Next moves (follow the new book)",
    "Herd Book In Cattle Next move",
    "Lote old - no such herd",
    "new B 1 bull stay",
    "Toros old A 2 bulls stay",
    "new B 1 bull stay",
  ]
}

test "a single kilogram shows, as grazing and as a difference" {
  lines = report_lines("""
    season 2026-10-01 to 2026-10-01
    pasture A 1 ha 1500 kg/ha rest 30
    pasture B 1 ha 500 kg/ha rest 30
    herd Guacho in A 1 calf
    2026-10-01 open A B
    """)
  expect lines.has("A 1516 1517 +1") and lines.has("new light 1 0 30 in use, through a gate")
}

test "a pasture is ready on the day after the last that it's owed" {
  lines = report_lines(small_ranch)
  expect lines.has("C old - 0 20 1 2026-10-22") and lines.has("new - 0 20 1 2026-10-22")
  expect lines.last() == "The old book missed nothing."
  expect report_lines("season 9999-12-31 to 9999-12-31\npasture A 1 ha 0 kg/ha rest 1 owed 2")
    .has("new - 0 1 1 after 9999")
}

test "herds that only one book has are shown, with the reason" {
  entries = """
    2026-10-02 split Lote from Cria 5 cows
    2026-10-03 mix Lote into Cria entered 2026-10-21
    2026-10-04 split Punta from Cria 1 cow entered 2026-10-25
    2026-10-05 move Punta to B
    """
  lines = report_lines("{small_ranch}\n{entries}")
  expect lines.has("new - no such herd") and lines.has("Punta old - no such herd")
  expect lines.last_items(3) == [
    "line 7 2026-10-03 mix Lote into Cria entered after the season",
    "line 8 2026-10-04 split Punta from Cria entered after the season",
    "line 9 2026-10-05 move Punta to B skipped: it didn't fit its herds",
  ]
}

test "the old book mixes herds late, or never if it's told after the season" {
  book_text = """
    season 2026-10-01 to 2026-10-10
    pasture Bajo 50 ha 1500 kg/ha rest 30
    pasture Cerro 10 ha 1500 kg/ha rest 4
    pasture Isla 10 ha 1500 kg/ha rest 30
    herd Cria in Bajo 40 cows 10 calves
    herd Toros in Cerro 5 bulls
    herd Destete in Isla 25 calves
    2026-10-03 mix Toros into Cria entered 2026-10-04
    2026-10-06 mix Destete into Cria entered 2026-10-11
    """
  lines = whole_report("tables_with_late_mixes.out", book_text, "date,mm\n2026-10-03,30\n")
  expect lines.has("line 8 2026-10-03 mix Toros into Cria counted 1 day late")
  expect lines.has("line 9 2026-10-06 mix Destete into Cria entered after the season")
  expect lines.has("Destete old Isla 25 calves stay")
}

test "a single day is called a day" {
  lines = report_lines("""
    season 2026-10-01 to 2026-10-03
    pasture A 10 ha 800 kg/ha rest 30
    pasture B 10 ha 1500 kg/ha rest 1
    herd Cria in A 30 cows
    2026-10-01 split Lote from Cria 1 cow entered 2026-10-02
    2026-10-01 mix Lote into Cria entered 2026-10-03
    2026-10-03 open A B
    """)
  expect lines.has("Cria old A 30 cows B? NO: it's owed 1 day of rest")
  expect lines.has("line 5 2026-10-01 split Lote from Cria counted 1 day late")

  // What's entered on the last day is still within the season.
  expect lines.has("line 6 2026-10-01 mix Lote into Cria counted 2 days late")
}
