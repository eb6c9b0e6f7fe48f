// These tests call the real Python.
import time { Date }
import ./cattle { Heads }

fn day_in(month: Int, mm: rain.Millimeters) -> rain.Day {
  rain.Day { date: Date.of(2026, month, 1) else panic("that's a month"), mm }
}

fn ten_hectares(kg_per_ha: Size) -> Sward { Sward { hectares: 10, kg: kg_per_ha * 10 } }

test "grass grows best when it's neither short nor tall" {
  var soil = Soil.at_season_start()
  swards = [0, 600, 1200, 2000, 2750, 3500, 9000].map(kg_per_ha => ten_hectares(kg_per_ha))
  expect soil.grow(day_in(10, 0), swards) == [60, 130, 200, 200, 100, 0, 0]
}

test "grass grows slowly in winter" {
  var soil = Soil.at_season_start()
  expect soil.grow(day_in(7, 0), [ten_hectares(1500)]) == [40]
}

test "a drought stops the grass, and rain starts it again" {
  var soil = Soil.at_season_start()
  swards = [ten_hectares(1500)]
  for _ in 0..60 { _ = soil.grow(day_in(1, 0), swards) }
  expect soil.grow(day_in(1, 0), swards) == [0]
  expect soil.grow(day_in(1, 25), swards) == [90]
  expect soil.grow(day_in(1, 80), swards) == [180]
}

test "a flood lasts no longer than a soaking" {
  var soaked = Soil.at_season_start(), flooded = Soil.at_season_start()
  _ = soaked.grow(day_in(1, 40), [])
  _ = flooded.grow(day_in(1, 2000), [])
  swards = [ten_hectares(1500)]
  for _ in 0..30 {
    expect soaked.grow(day_in(1, 0), swards) == flooded.grow(day_in(1, 0), swards)
  }
}

// Twenty dry days, in which 30 cows want 300 kg a day. That's hard grazing for one pasture.
fn old_replay(entries: [Text]) -> OldAccounts {
  opening = """
    season 2026-10-01 to 2026-10-20
    pasture A 10 ha 1500 kg/ha rest 30
    pasture B 10 ha 1500 kg/ha rest 30
    herd Cria in A 30 cows
    """
  season_book = book.parse("{opening}\n{entries.join("\n")}")
  OldBook.replay_season(season_book, rain.parse("date,mm", season_book.season))
}

test "the old book counts rest behind an open gate, and sends a herd there" {
  closing = old_replay(["2026-10-01 open A B"])
  expect closing.accounts.map(it => (it.grazed_kg, it.rested_days, it.owed_days))
    == [(6000, 0, 60), (0, 20, 0)]
  expect closing.herds.get("Cria")?.advice == :move(1)
}

test "the old book counts a late move from the day that it's entered" {
  closing = old_replay(["2026-10-05 move Cria to B entered 2026-10-15"])
  expect closing.accounts.map(account => account.grazed_kg) == [14 * 300, 6 * 300]
  expect closing.herds.get("Cria")?.advice == :stay
}

test "the old book never sees what's entered after the season" {
  expect old_replay(["2026-10-05 move Cria to B entered 2026-10-21"]) == old_replay([])
}

test "the old book skips a late move of a herd that has since been mixed away" {
  closing = old_replay([
    "2026-10-02 split Lote from Cria 10 cows",
    "2026-10-09 mix Lote into Cria",
    "2026-10-03 move Lote to B entered 2026-10-12",
  ])
  expect closing.skipped_lines == [7] and closing.accounts[1].rested_days == 20
  expect closing.herds.map((_, it) => it.herd) == [Herd { pasture: 0, heads: Heads { cows: 30 } }]
}
