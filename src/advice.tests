import ./book

// The advice after one day without growth. Home has no feed, so its herds have to move.
fn advice_for(lines: [Text], home: Str = "800 kg/ha") -> Text {
  season_book = book.parse(
    "season 2026-09-01 to 2026-09-01\npasture Home 10 ha {home} rest 30\n{lines.join("\n")}"
  )
  var ranch = Ranch.opening(season_book)
  for entry in season_book.entries { ranch.apply(entry.action) }
  ranch.end_day(List.filled(ranch.pastures.size, 0))

  recommend(ranch)
    .map((name, advice) => match advice {
      :stay => "{name} stays"
      :move(to) => "{name} to {ranch.pastures[to].name}"
      :nowhere_to_go => "{name} waits"
    })
    .join(", ")
}

const cria = "herd Cria in Home 10 cows"  // It needs 700 kg for a week.
const fair = "pasture Fair 10 ha 1500 kg/ha rest 30"
const lush = "pasture Lush 10 ha 3000 kg/ha rest 30"

test "a herd stays while it has a week's feed" {
  expect advice_for([lush, cria], home: "880 kg/ha") == "Cria stays"
  expect advice_for([lush, cria], home: "879 kg/ha") == "Cria to Lush"
}

test "a herd leaves a pasture that's grazed hard, however much grass is left" {
  big = "pasture Big 100 ha 3000 kg/ha rest 30"
  expect advice_for([big, "herd Cria in Home 599 cows"], home: "9000 kg/ha") == "Cria stays"
  expect advice_for([big, "herd Cria in Home 600 cows"], home: "9000 kg/ha") == "Cria to Big"
}

test "the best grass is passed over while it's owed a single day" {
  expect advice_for([fair, "{lush} owed 2", cria]) == "Cria to Fair"
  expect advice_for([fair, "{lush} owed 1", cria]) == "Cria to Lush"
}

test "a rested pasture is passed over while it's open to one that's owed rest" {
  tired = "pasture Tired 10 ha 900 kg/ha rest 30 owed 9"
  expect advice_for([fair, lush, tired, cria, "2026-09-01 open Lush Tired"]) == "Cria to Fair"
}

test "a pasture that another herd can reach is passed over" {
  other = ["pasture Next 1 ha 900 kg/ha rest 1", "herd Toro in Next 1 bull"]
  expect advice_for([fair, lush, other[0], other[1], cria, "2026-09-01 open Next Lush"])
    == "Cria to Fair, Toro stays"
}

test "the hungrier herd chooses first, and two aren't sent to the same ground" {
  alta = "herd Alta in Home 9 cows"
  expect advice_for([fair, lush, alta, cria]) == "Cria to Lush, Alta to Fair"
  expect advice_for([fair, lush, alta, cria, "2026-09-01 open Fair Lush"])
    == "Cria to Fair, Alta waits"
}

test "a herd isn't sent where there's less than a week's feed" {
  expect advice_for(["pasture Thin 10 ha 870 kg/ha rest 30", cria]) == "Cria to Thin"
  expect advice_for(["pasture Thin 10 ha 869 kg/ha rest 30", cria]) == "Cria waits"
}

expect advice_for([lush]) == ""
