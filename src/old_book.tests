// These tests call the real Python.
import time { Date }
import ./book_reader
import ./cattle { Heads }
import ./dry_october { dry_october }
import ./replay

fn day_in(month: Int, mm: rain.Millimeters) -> rain.Day {
  rain.Day { date: Date.of(2026, month, 1) else panic("that's a month"), mm }
}

fn ten_hectares(kg_per_ha: Size) -> Sward { Sward { hectares: 10, kg: kg_per_ha * 10 } }

test "grass grows best when it's neither short nor tall" {
  var soil = Soil.at_season_start()
  swards = [0, 600, 1200, 2000, 2750, 3500, 9000].map(kg_per_ha => ten_hectares(kg_per_ha))
  expect soil.grow(day_in(10, 0), swards) == [60, 130, 200, 200, 100, 0, 0]
}

test "grass grows slowly in winter" {
  var soil = Soil.at_season_start()
  expect soil.grow(day_in(7, 0), [ten_hectares(1500)]) == [40]
}

test "a drought stops the grass, and rain starts it again" {
  var soil = Soil.at_season_start()
  swards = [ten_hectares(1500)]
  for _ in 0..60 { _ = soil.grow(day_in(1, 0), swards) }
  expect soil.grow(day_in(1, 0), swards) == [0]
  expect soil.grow(day_in(1, 25), swards) == [90]
  expect soil.grow(day_in(1, 80), swards) == [180]
}

test "a flood lasts no longer than a soaking" {
  var soaked = Soil.at_season_start(), flooded = Soil.at_season_start()
  _ = soaked.grow(day_in(1, 40), [])
  _ = flooded.grow(day_in(1, 2000), [])
  swards = [ten_hectares(1500)]
  for _ in 0..30 {
    expect soaked.grow(day_in(1, 0), swards) == flooded.grow(day_in(1, 0), swards)
  }
}

// Lets a day pass, and returns what a hectare of the best grass grew. The sward is large enough
// that rounding it to a kilogram hides nothing.
fn growth_per_ha(edit soil: Soil, day: rain.Day) -> F64 {
  F64(soil.grow(day, [Sward { hectares: 1_000_000, kg: 1500 * 1_000_000 }])[0]) / 1e6
}

// The kilograms that a hectare grows on wet soil, and the millimeters that the soil loses. Below
// 50 mm both slow down in step with the water, so one dry day's fall in growth shows the loss.
fn growth_and_loss(month: Int) -> (Text, Text) {
  var soil = Soil.at_season_start()
  best = growth_per_ha(edit soil, day_in(month, 0))
  for _ in 0..10 { _ = growth_per_ha(edit soil, day_in(month, 0)) }
  today = growth_per_ha(edit soil, day_in(month, 0))
  tomorrow = growth_per_ha(edit soil, day_in(month, 0))
  ("{best}", (50.0 * (1.0 - tomorrow / today)).to_fixed(2))
}

test growth_and_loss {
  1  => ("18", "6.00")
  2  => ("17", "5.20")
  3  => ("15", "4.00")
  4  => ("11", "2.60")
  5  => ("7", "1.60")
  6  => ("4", "1.10")
  7  => ("4", "1.20")
  8  => ("6", "1.80")
  9  => ("12", "2.60")
  10 => ("20", "3.70")
  11 => ("23", "4.90")
  12 => ("21", "5.80")
}

// January's growth on the last of some days, when it rains only on the first.
fn january_growth(mm: rain.Millimeters, days: Int) -> Text {
  var soil = Soil.at_season_start(), grown = growth_per_ha(edit soil, day_in(1, mm))
  for _ in 1..days { grown = growth_per_ha(edit soil, day_in(1, 0)) }
  grown.to_fixed(3)
}

// The soil opens with 60 mm, holds 100, and loses 6 a day. Growth is 18 times its share of 50 mm.
test january_growth {
  0, 2    => "18.000"
  0, 3    => "17.280"
  1.5, 3  => "17.820"
  39, 10  => "16.200"
  40, 10  => "16.560"
  900, 10 => "16.560"
}

test "grass stops growing just at the ceiling" {
  var soil = Soil.at_season_start()
  swards = [3499, 3500].map(kg_per_ha => Sward { hectares: 1500, kg: kg_per_ha * 1500 })
  expect soil.grow(day_in(10, 0), swards) == [20, 0]
}

test "growth is rounded to the nearest kilogram, for the whole pasture" {
  var soil = Soil.at_season_start()
  swards = [Sward { hectares: 0.1, kg: 150 }, Sward { hectares: 2.4, kg: 3600 }]
  expect soil.grow(day_in(11, 0), swards) == [2, 55]
  expect soil.grow(day_in(1, 0), swards) == [2, 43]
}

// Twenty days are hard grazing for one pasture.
fn old_replay(entries: [Text]) -> OldAccounts {
  (season_book, days) = dry_october(20, entries)
  OldBook.replay_season(season_book, days)
}

test "the old book counts rest behind an open gate, and sends a herd there" {
  closing = old_replay(["2026-10-01 open A B"])
  expect closing.accounts.map(it => (it.grazed_kg, it.rested_days, it.owed_days))
    == [(6000, 0, 60), (0, 20, 0)]
  expect closing.herds.get("Cria")?.advice == :move(1)
}

test "the old book counts a late move from the day that it's entered" {
  closing = old_replay(["2026-10-05 move Cria to B entered 2026-10-15"])
  expect closing.accounts.map(account => account.grazed_kg) == [14 * 300, 6 * 300]
  expect closing.herds.get("Cria")?.advice == :stay
}

test "the old book never sees what's entered after the season" {
  expect old_replay(["2026-10-05 move Cria to B entered 2026-10-21"]) == old_replay([])
}

test "the old book skips a late move of a herd that has since been mixed away" {
  closing = old_replay([
    "2026-10-02 split Lote from Cria 10 cows",
    "2026-10-09 mix Lote into Cria",
    "2026-10-03 move Lote to B entered 2026-10-12",
  ])
  expect closing.skipped_lines == [7] and closing.accounts[1].rested_days == 20
  expect closing.herds.map((_, it) => it.herd) == [Herd { pasture: 0, heads: Heads { cows: 30 } }]
}

// Each of these can happen, but only after the entry on the line before, which is entered later.
test "the old book skips a split that doesn't fit its herds, and changes nothing" {
  lote = "2026-10-01 split Lote from Cria 10 cows"
  late_mix = "2026-10-02 mix Lote into Cria entered 2026-10-21"
  split = each("Lote from Cria 1 cow", "Punta from Cria 20 cows", "Punta from Cria 21 cows")
  closing = old_replay([lote, late_mix, "2026-10-03 split {split}"])
  expect closing == OldAccounts { ..old_replay([lote]), skipped_lines: [7] }
}

expect old_replay(["2026-10-02 mix Cria into Cria"]).skipped_lines == [5]

test "the old book feeds cattle that were sold until the sale is entered" {
  closing = old_replay(["2026-10-05 sold Cria 30 cows entered 2026-10-15"])
  expect closing.herds.is_empty()
  expect closing.accounts[0].grazed_kg == 14 * 300 and closing.accounts[0].rested_days == 5
}

test "the old book skips the whole of a change of stock that doesn't fit its herds" {
  entry = each(
    "sold Cria 31 cows",
    "died Cria 1 cow 1 calf",
    "sold Lote 1 cow",
    "born Lote 1 calf",
    "bought Lote 1 cow",
    "bought Cria in B 1 cow",
    "reclass Cria 1 heifer as cow",
    "reclass Lote 1 heifer as cow",
  )
  expect old_replay(["2026-10-03 {entry}"]) == OldAccounts { ..old_replay([]), skipped_lines: [5] }
}

test "the old book skips a birth until it knows of a cow or a heifer in the herd" {
  closing = old_replay([
    "2026-10-01 bought Lote in B 1 bull 1 steer 1 calf",
    "2026-10-02 bought Lote 1 {each("cow", "heifer")} entered 2026-10-04",
    "2026-10-03 born Lote 2 calves",
    "2026-10-05 born Lote 4 calves",
  ])
  expect closing.skipped_lines == [7] and closing.herds.get("Lote")?.herd.heads.calves == 5
}

// Replays one day in both books, expects them to agree, and returns the advice for each herd.
fn agreed_advice(lines: [Text]) -> Map<Text, Advice> {
  season_book = book_reader.parse("season 2026-10-01 to 2026-10-01\n{lines.join("\n")}")
  days = rain.parse("date,mm", season_book.season).days
  closing = OldBook.replay_season(season_book, days)
  ranch = replay.replay(season_book, days)
  expect closing.accounts == ranch.accounts

  recommended = advice.recommend(ranch, season_book.preferences)
  expect Map.of_pairs(closing.herds.map((name, it) => (name, it.advice))) == recommended
  recommended
}

// The area is a hectare at most, so no kilogram of feed is stepped over.
test "the two books agree on just how much feed is enough" {
  area = each("0.9", "1")
  var seen = List<Advice>()
  for kg_per_ha in 800..830 {
    for herd_in in ["A", "B"] {
      recommended = agreed_advice([
        "pasture A {area} ha {kg_per_ha} kg/ha rest 30",
        "pasture B 1 ha 0 kg/ha rest 30",
        "herd Guacho in {herd_in} 1 calf",
      ])
      seen.extend(recommended.values())
    }
  }

  expect seen.has(:stay) and seen.has(:move(0)) and seen.has(:nowhere_to_go)
}

// B grows 15 kg. From 813 that makes 28 kg of feed, which is just a week's for the calf.
test "the two books agree on when a preferred pasture is passed over" {
  (ground, to) = each(
    ("813 kg/ha rest 30 owed 1", 1),
    ("812 kg/ha rest 30", 2),
    ("4000 kg/ha rest 30 owed 2", 2),
  )
  recommended = agreed_advice([
    "pasture A 1 ha 0 kg/ha rest 30",
    "pasture B 1 ha {ground}",
    "pasture C 1 ha 1500 kg/ha rest 30",
    "pasture D 9 ha 3000 kg/ha rest 30",
    "herd Guacho in A 1 calf",
    "prefer Guacho A B C",
  ])
  expect recommended.get("Guacho") == :move(to)
}

// All three have too much grass to grow, so their feed stays equal.
test "the two books agree on ties, between pastures and between herds" {
  ground = ["A", "B", "C"].map(name => "pasture {name} 10 ha 4000 kg/ha rest 30")
  recommended = agreed_advice(
    ground + [
      "pasture Bare 10 ha 0 kg/ha rest 30",
      "herd Zaina in A 6 cows",
      "herd Baya in Bare 5 bulls",
      "2026-10-01 move Zaina to Bare",
    ]
  )
  expect recommended.get("Baya") == :move(1) and recommended.get("Zaina") == :move(2)
}

// In floating point, 100 times 1.1 is a little over 110.
test "both books round the opening grazing up, exactly, and take no grass or rest for it" {
  (area, kg_per_ha, grazed_kg) = each(
    ("0.1", 1, 1),
    ("1.1", 100, 110),
    ("42.5", 601, 25_543),
    ("999999.9", 999_999, 999_998_900_001),
  )
  season_book = book_reader.parse(
    "season 2026-10-01 to 2026-10-01\npasture A {area} ha 4000 kg/ha rest 30 owed 2 grazed {kg_per_ha}"
  )
  days = rain.parse("date,mm", season_book.season).days
  grass_kg = 400 * season_book.pastures[0].hectares.units  // It's too tall to grow.
  expected = Account { grass_kg, grazed_kg, rested_days: 1, owed_days: 1 }
  expect OldBook.replay_season(season_book, days).accounts == [expected]
  expect replay.replay(season_book, days).accounts == [expected]
}
