// These tests call the real Python.
import time { Date }

fn day_in(month: Int, mm: rain.Millimeters) -> rain.Day {
  rain.Day { date: Date.of(2026, month, 1) else panic("that's a month"), mm }
}

fn ten_hectares(kg_per_ha: Size) -> Sward { Sward { hectares: 10, kg: kg_per_ha * 10 } }

test "grass grows best when it's neither short nor tall" {
  var soil = Soil.at_season_start()
  swards = [0, 600, 1200, 2000, 2750, 3500, 9000].map(kg_per_ha => ten_hectares(kg_per_ha))
  expect soil.grow(day_in(10, 0), swards) == [60, 130, 200, 200, 100, 0, 0]
}

test "grass grows slowly in winter" {
  var soil = Soil.at_season_start()
  expect soil.grow(day_in(7, 0), [ten_hectares(1500)]) == [40]
}

test "a drought stops the grass, and rain starts it again" {
  var soil = Soil.at_season_start()
  swards = [ten_hectares(1500)]
  for _ in 0..60 { _ = soil.grow(day_in(1, 0), swards) }
  expect soil.grow(day_in(1, 0), swards) == [0]
  expect soil.grow(day_in(1, 25), swards) == [90]
  expect soil.grow(day_in(1, 80), swards) == [180]
}

test "a flood lasts no longer than a soaking" {
  var soaked = Soil.at_season_start(), flooded = Soil.at_season_start()
  _ = soaked.grow(day_in(1, 40), [])
  _ = flooded.grow(day_in(1, 2000), [])
  swards = [ten_hectares(1500)]
  for _ in 0..30 {
    expect soaked.grow(day_in(1, 0), swards) == flooded.grow(day_in(1, 0), swards)
  }
}
