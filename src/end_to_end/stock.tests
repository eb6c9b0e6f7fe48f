// Births, purchases, sales, deaths and changes of class, and the table that adds them up.
import server/scenarios
import ./helpers {
  compare, one_shower, report_lines, rows_under, small_ranch, spring_book, spring_rain,
  whole_report,
}

with scenarios

test "the stock table adds up all five kinds of entry" {
  book_text = """
    season 2026-10-01 to 2026-10-20
    pasture Bajo 20 ha 1500 kg/ha rest 10
    pasture Cerro 30 ha 1400 kg/ha rest 10
    herd Cria in Bajo 40 cows 2 bulls 10 heifers 20 calves
    2026-10-02 split Destete from Cria 20 calves
    2026-10-02 move Destete to Cerro
    2026-10-03 reclass Destete 11 calves as steers
    2026-10-03 reclass Destete 8 calves as heifers
    2026-10-03 reclass Destete 1 calf as bull
    2026-10-05 born Cria 30 calves
    2026-10-05 reclass Cria 10 heifers as cows
    2026-10-08 died Cria 1 cow 2 calves
    2026-10-12 bought Destete 5 steers
    2026-10-15 sold Cria 6 cows 1 bull
    """
  lines = whole_report("stock_of_every_kind.out", book_text, one_shower)
  expect lines.has("Class Opening Born Bought Sold Died Class in Class out Closing Old book")
  expect lines.has("total 72 30 5 7 3 30 30 97 97")
}

test "one entry of any kind brings the stock table, even if it's entered after the season" {
  for entry in [
    "born Cria 1 calf",
    "bought Cria 1 cow",
    "bought Lote in B 1 cow",
    "sold Cria 1 cow",
    "died Cria 1 cow",
    "reclass Toros 1 bull as steer",
  ] {
    lines = report_lines(
      "{small_ranch}\nherd Toros in A 1200 bulls\n2026-10-02 {entry} entered 2026-12-01"
    )
    expect lines[4] == "Stock, in head" and lines.any(line => line.starts_with("bulls 1200 "))
    expect lines.last()
      == "line 7 2026-10-02 {entry.words().list()[..2].join(" ")} entered after the season"
  }
}

test "the old book's stock has only the entries that it could follow" {
  book_text = """
    season 2026-10-01 to 2026-10-10
    pasture Bajo 20 ha 1500 kg/ha rest 10
    pasture Cerro 30 ha 1400 kg/ha rest 10
    herd Cria in Bajo 30 cows
    2026-10-02 born Cria 20 calves entered 2026-10-09
    2026-10-05 sold Cria 5 cows 4 calves
    2026-10-07 reclass Cria 6 calves as heifers entered 2026-10-10
    2026-10-08 bought Novillos in Cerro 25 steers entered 2026-10-12
    2026-10-09 died Novillos 1 steer
    """
  lines = whole_report("stock_that_the_old_book_missed.out", book_text, one_shower)

  // The last two figures are Closing and Old book.
  expect lines.has("total 30 20 25 9 1 6 6 65 50")
  expect lines.has("line 6 2026-10-05 sold Cria skipped: it didn't fit its herds")
}

test "steers that were sold stop eating, and no pasture is set aside for them" {
  move = "2026-10-30 move Novillos to Bajo entered 2026-11-14"
  sale = "2026-10-20 sold Novillos 130 steers"
  unsold = compare(spring_book.replace(move, ""), spring_rain).stdout
  sold = compare(spring_book.replace(move, sale), spring_rain).stdout
  expect unsold.contains("\nMonte    1435  1435 ") and unsold.contains("Novillos")
  expect sold.contains("\nMonte    2132  2132 ") and not sold.contains("Novillos")
}

test "a sale that's entered late ends a herd behind an open gate" {
  book_text = """
    season 2026-10-01 to 2026-10-20
    pasture Bajo 20 ha 1500 kg/ha rest 10
    pasture Cerro 30 ha 1400 kg/ha rest 10
    herd Novillos in Bajo 50 steers
    2026-10-01 open Bajo Cerro
    2026-10-06 sold Novillos 50 steers entered 2026-10-16
    """
  lines = whole_report("stock_sold_late.out", book_text, one_shower)
  expect lines.has("No cattle")
  expect rows_under("Rest", lines) == [
    "Bajo old moderate 337 4 11 2026-11-01",
    "new - 0 14 0 now",
    "Cerro old - 0 20 0 now",
    "new - 0 14 0 now",
  ]
}

test "a herd's name is used again, and cattle pass through ground that's owed rest" {
  book_text = """
    season 2026-10-01 to 2026-10-10
    pasture Bajo 20 ha 1500 kg/ha rest 10
    pasture Cerro 30 ha 1400 kg/ha rest 10 owed 25
    pasture Isla 5 ha 2000 kg/ha rest 10 owed 12
    herd Toros in Bajo 1 bull
    2026-10-04 died Toros 1 bull
    2026-10-06 bought Toros in Cerro 3 bulls
    2026-10-08 bought Paso in Isla 20 heifers
    2026-10-08 sold Paso 20 heifers
    """
  lines = whole_report("stock_passing_through.out", book_text, one_shower)
  expect rows_under("Next moves", lines)
    == ["Toros old Cerro 3 bulls stay", "new Cerro 3 bulls stay"]
  expect rows_under("Rest", lines)[4..] == ["Isla old - 0 2 3 2026-10-14", "new - 0 2 3 2026-10-14"]
}
