const bajo = Pasture {
  name: "Bajo",
  hectares: 2.5,
  opening_kg_per_ha: 400,
  rest_days: 31,
  opening_owed_days: 0,
}

fn owed_after_grazing(wanted_kg: Size) -> Size {
  var account = Account.opening(bajo)
  account.record(bajo, :grazed(wanted_kg))
  account.owed_days
}

// There's only 1,000 kg to eat, so the last two are hard on it by what the cattle wanted.
test owed_after_grazing {
  0    => 31
  749  => 31
  750  => 47
  1499 => 47
  1500 => 62
}

test "grazing adds up until a rest is finished" {
  var account = Account.opening(bajo)
  account.record(bajo, :grazed(400))
  for _ in 0..30 { account.record(bajo, :rested) }
  expect account == Account { grass_kg: 600, grazed_kg: 400, rested_days: 30, owed_days: 1 }

  account.record(bajo, :grazed(400))
  expect account == Account { grass_kg: 200, grazed_kg: 800, rested_days: 0, owed_days: 47 }

  for _ in 0..48 { account.record(bajo, :rested) }
  expect account == Account { grass_kg: 200, grazed_kg: 0, rested_days: 48, owed_days: 0 }
}

test "cattle that pass through cost a pasture that day's rest" {
  var account = Account { grass_kg: 500, grazed_kg: 70, rested_days: 9, owed_days: 22 }
  account.record(bajo, :passed_through)
  expect account == Account { grass_kg: 500, grazed_kg: 70, rested_days: 0, owed_days: 22 }
}

test "a little grazing doesn't cancel a long rest that's owed from last season" {
  var account = Account.opening(Pasture { ..bajo, opening_owed_days: 90 })
  account.record(bajo, :grazed(1))
  expect account.owed_days == 90
}

expect kg_on(0.1, 19) == 1 and per_ha(0.3, 2) == 6
