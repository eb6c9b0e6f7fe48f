import ./accounts { Account }
import ./book_reader
import ./dry_october { dry_october }
import ./old_book { OldBook }

fn replayed(last_day: Int, entries: [Text]) -> Ranch {
  (season_book, days) = dry_october(last_day, entries)
  replay(season_book, days)
}

test "the grass is what grew, less what was eaten" {
  expect replayed(3, []).accounts == [
    Account { grass_kg: 15_000 + 3 * (200 - 300), grazed_kg: 900, owed_days: 30 },
    Account { grass_kg: 15_000 + 3 * 200, rested_days: 3, owed_days: 0 },
  ]
}

// The rain keeps the soil wet, and the grass never gets tall enough to shade itself.
test "both books grow each day's grass by its own month" {
  (first, last, kg_per_ha) = each(
    ("2027-12-22", "2028-01-10", 10 * 21 + 10 * 18),
    ("2028-02-20", "2028-03-05", 10 * 17 + 5 * 15),
    ("2028-04-30", "2028-08-31", 11 + 31 * 7 + 30 * 4 + 31 * 4 + 31 * 6),
  )
  season_book = book_reader.parse("season {first} to {last}\npasture A 10 ha 1200 kg/ha rest 30")
  season = season_book.season
  days = season.first.through(season.last).map(date => rain.Day { date, mm: 6 })
  grown_kg = kg_per_ha * 10
  expect replay(season_book, days).accounts[0].grass_kg == 12_000 + grown_kg
  expect OldBook.replay_season(season_book, days).accounts[0].grass_kg == 12_000 + grown_kg
}

test "a move that's entered late counts from the day that it happened" {
  on_time = replayed(20, ["2026-10-05 move Cria to B", "2026-10-10 move Cria to A"])
  late = replayed(20, ["2026-10-10 move Cria to A", "2026-10-05 move Cria to B entered 2026-10-15"])
  expect late.accounts == on_time.accounts and late.herds.by_name == on_time.herds.by_name
  expect late.accounts[1].grazed_kg == 5 * 300 and late.accounts[1].rested_days == 10
}

test "the entries of one day count in the order of their lines" {
  split = "2026-10-02 split Lote from Cria 10 cows"
  move = "2026-10-02 move Cria to B"
  expect replayed(3, [split, move]).herds.by_name.get("Lote")?.pasture == 0
  expect replayed(3, [move, split]).herds.by_name.get("Lote")?.pasture == 1
}

test "a herd counts from the first day, wherever its line is" {
  ranch = replayed(10, ["2026-10-09 split Lote from Cria 1 cow", "herd Toros in B 2 bulls"])
  expect ranch.accounts[1].grazed_kg == 10 * 2 * 12
}

test "an entry that can't have happened is refused, with its line" {
  expect replayed(9, [
    "2026-10-05 split Lote from Cria 1 cow",
    "2026-10-04 move Lote to B",
  ]) fails BookError { line: 6, message: "there's no herd named Lote on that day" }
  expect replayed(9, ["2026-10-05 close A B"]) fails BookError {
    line: 5,
    message: "that gate isn't open on that day",
  }
}
