fn two_herds() -> Herds {
  Herds(Map.of_pairs([
    ("Cria", Herd { pasture: 0, heads: Heads { cows: 100, calves: 80 } }),
    ("Toros", Herd { pasture: 1, heads: Heads { bulls: 4, calves: 1 } }),
  ]))
}

test "a split herd starts where its parent is, and then moves by itself" {
  var herds = two_herds()
  herds.move("Cria", 2)
  herds.split("Cria", "Destete", Heads { calves: 80 })
  expect herds.named("Destete") == Herd { pasture: 2, heads: Heads { calves: 80 } }

  herds.move("Destete", 3)
  expect herds.named("Cria") == Herd { pasture: 2, heads: Heads { cows: 100 } }
}

test "a mixed herd goes to its host's pasture, and its name can be used again" {
  var herds = two_herds()
  herds.mix("Toros", "Cria")
  expect herds.named("Cria")
    == Herd { pasture: 0, heads: Heads { cows: 100, bulls: 4, calves: 81 } }
  expect herds.move("Toros", 1) fails :unknown("Toros")
  expect herds.split("Cria", "Toros", Heads { bulls: 4 }) succeeds
}

test "a split or a mix that can't have happened is refused" {
  var herds = two_herds()
  expect herds.split("Cria", "Toros", Heads { cows: 1 }) fails :name_taken("Toros")
  expect herds.split("Cria", "Cria", Heads { cows: 1 }) fails :name_taken("Cria")
  expect herds.split("Cria", "Lote", Heads { cows: 101 }) fails :too_few("Cria", _)
  expect herds.split("Cria", "Lote", Heads { steers: 1 }) fails :too_few("Cria", _)
  expect herds.split("Cria", "Lote", Heads { cows: 100, calves: 80 }) fails :none_left("Cria")
  expect herds.mix("Cria", "Cria") fails :mixed_with_itself("Cria")
  expect herds.mix("Cria", "Lote") fails :unknown("Lote")
  expect herds.by_name == two_herds().by_name
}

test "a herd ends with its last animal, and its name can be used again" {
  var herds = two_herds()
  herds.remove("Toros", Heads { bulls: 4 })
  expect herds.named("Toros") == Herd { pasture: 1, heads: Heads { calves: 1 } }

  herds.remove("Toros", Heads { calves: 1 })
  expect herds.by_name.keys() == ["Cria"]
  expect herds.split("Cria", "Toros", Heads { cows: 1 }) succeeds
}

test "cattle that a herd doesn't have can't leave it" {
  var herds = two_herds()
  expect herds.remove("Cria", Heads { cows: 1, calves: 81 }) fails :too_few("Cria", _)
  expect herds.remove("Cria", Heads { bulls: 1 }) fails :too_few("Cria", _)
  expect herds.remove("Lote", Heads { cows: 1 }) fails :unknown("Lote")
  expect herds.by_name == two_herds().by_name
}

test "bought cattle join a herd that exists, or start one whose name is free" {
  var herds = two_herds()
  expect herds.add("Lote", Heads { cows: 1 }) fails :unknown("Lote")
  expect herds.start("Toros", 1, Heads { bulls: 1 }) fails :name_taken("Toros")

  herds.start("Lote", 2, Heads { steers: 60 })
  herds.add("Lote", Heads { steers: 1, cows: 2 })
  expect herds.named("Lote") == Herd { pasture: 2, heads: Heads { cows: 2, steers: 61 } }
}

test "calves are born only to a herd with a cow or a heifer" {
  var herds = two_herds()
  expect herds.calve("Lote", 1) fails :unknown("Lote")
  herds.add("Toros", Heads { steers: 1 })
  expect herds.calve("Toros", 1) fails :no_mother("Toros")

  herds.add("Toros", each(Heads { cows: 1 }, Heads { heifers: 1 }))
  herds.calve("Toros", 30)
  expect herds.named("Toros").heads.calves == 31
}

test "a herd can change the class of all its cattle, but of no more" {
  var herds = two_herds()
  herds.reclass("Toros", ClassChange { count: 1, was: :calves, becomes: :bulls })
  five = ClassChange { count: 5, was: :bulls, becomes: :steers }
  expect herds.reclass("Toros", ClassChange { ..five, count: 6 }) fails :too_few("Toros", _)
  expect herds.reclass("Lote", five) fails :unknown("Lote")

  herds.reclass("Toros", five)
  expect herds.named("Toros") == Herd { pasture: 1, heads: Heads { steers: 5 } }
}
