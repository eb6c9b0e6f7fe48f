import ./book_reader

fn one_day_book(lines: [Text], home: Str) -> book.Book {
  book_reader.parse(
    "season 2026-09-01 to 2026-09-01\npasture Home 10 ha {home} rest 30\n{lines.join("\n")}"
  )
}

// The ranch after one day without growth.
fn after_a_day(season_book: book.Book) -> Ranch {
  var ranch = Ranch.opening(season_book)
  for entry in season_book.entries { ranch.apply(entry.action) }
  ranch.end_day(List.filled(ranch.pastures.size, 0))
  ranch
}

// Unless it's given more grass, Home has no feed, so its herds have to move.
fn advice_for(lines: [Text], home: Str = "800 kg/ha") -> Text {
  season_book = one_day_book(lines, home)
  ranch = after_a_day(season_book)
  recommend(ranch, season_book.preferences)
    .map((name, advice) => match advice {
      :stay => "{name} stays"
      :move(to) => "{name} to {ranch.pastures[to].name}"
      :nowhere_to_go => "{name} waits"
    })
    .join(", ")
}

const cria = "herd Cria in Home 10 cows"  // It needs 700 kg for a week.
const fair = "pasture Fair 10 ha 1500 kg/ha rest 30"
const lush = "pasture Lush 10 ha 3000 kg/ha rest 30"

test "a herd stays while it has a week's feed" {
  expect advice_for([lush, cria], home: "880 kg/ha") == "Cria stays"
  expect advice_for([lush, cria], home: "879 kg/ha") == "Cria to Lush"
}

test "a herd leaves a pasture that's grazed hard, however much grass is left" {
  big = "pasture Big 100 ha 3000 kg/ha rest 30"
  expect advice_for([big, "herd Cria in Home 599 cows"], home: "9000 kg/ha") == "Cria stays"
  expect advice_for([big, "herd Cria in Home 600 cows"], home: "9000 kg/ha") == "Cria to Big"
}

test "the best grass is passed over while it's owed a single day" {
  expect advice_for([fair, "{lush} owed 2", cria]) == "Cria to Fair"
  expect advice_for([fair, "{lush} owed 1", cria]) == "Cria to Lush"
}

test "a rested pasture is passed over while it's open to one that's owed rest" {
  tired = "pasture Tired 10 ha 900 kg/ha rest 30 owed 9"
  expect advice_for([fair, lush, tired, cria, "2026-09-01 open Lush Tired"]) == "Cria to Fair"
}

test "a pasture that another herd can reach is passed over" {
  other = ["pasture Next 1 ha 900 kg/ha rest 1", "herd Toro in Next 1 bull"]
  expect advice_for([fair, lush, other[0], other[1], cria, "2026-09-01 open Next Lush"])
    == "Cria to Fair, Toro stays"
}

test "the hungrier herd chooses first, and two aren't sent to the same ground" {
  alta = "herd Alta in Home 9 cows"
  expect advice_for([fair, lush, alta, cria]) == "Cria to Lush, Alta to Fair"
  expect advice_for([fair, lush, alta, cria, "2026-09-01 open Fair Lush"])
    == "Cria to Fair, Alta waits"
}

test "a herd isn't sent where there's less than a week's feed" {
  expect advice_for(["pasture Thin 10 ha 870 kg/ha rest 30", cria]) == "Cria to Thin"
  expect advice_for(["pasture Thin 10 ha 869 kg/ha rest 30", cria]) == "Cria waits"
}

expect advice_for([lush]) == ""

fn pasture(name: Str, kg_per_ha: Int) -> Text { "pasture {name} 10 ha {kg_per_ha} kg/ha rest 30" }
fn open(a: Str, b: Str) -> Text { "2026-09-01 open {a} {b}" }

// The herd eats 50 kg from each today, which leaves 350 kg of feed in each, or 340.
test "a herd stays while joined pastures have a week's feed between them" {
  gate = each(open("Home", "Next"), open("Next", "Home"))
  expect advice_for([pasture("Next", 840), lush, cria, gate], home: "840 kg/ha") == "Cria stays"
  expect advice_for([pasture("Next", 839), lush, cria, gate], home: "839 kg/ha") == "Cria to Lush"
}

test "a herd's feed has to last for every herd that can reach it" {
  gate = each(open("Home", "Next"), open("Next", "Home"))
  others = [lush, fair, cria, "herd Alta in Next 10 cows", gate]
  expect advice_for([pasture("Next", 880)] + others, home: "880 kg/ha") == "Alta stays, Cria stays"
  expect advice_for([pasture("Next", 879)] + others, home: "879 kg/ha")
    == "Alta to Lush, Cria to Fair"
}

test "short grass in one pasture takes nothing from the feed in the next" {
  expect advice_for([pasture("Next", 0), lush, cria, open("Home", "Next")], home: "880 kg/ha")
    == "Cria stays"
}

// The herd wants 7,500 kg, and takes 6,000 or a little less from the one with the most grass.
test "a herd leaves joined pastures if any one of them is grazed hard" {
  gate = each(open("Home", "Next"), open("Next", "Home"))
  others = ["pasture Big 100 ha 3000 kg/ha rest 30", "herd Cria in Home 750 cows", gate]
  expect advice_for([pasture("Next", 5000)] + others, home: "20000 kg/ha") == "Cria to Big"
  expect advice_for([pasture("Next", 20_000)] + others, home: "5000 kg/ha") == "Cria to Big"
  expect advice_for([pasture("Next", 5010)] + others, home: "20000 kg/ha") == "Cria stays"
}

test "a herd is sent to joined pastures that have a week's feed between them" {
  others = [cria, each(open("East", "West"), open("West", "East"))]
  expect advice_for([pasture("East", 835), pasture("West", 835)] + others) == "Cria to East"
  expect advice_for([pasture("East", 835), pasture("West", 834)] + others) == "Cria waits"
}

test "joined pastures are ranked by all the feed in them" {
  others = [cria, each(open("East", "West"), open("West", "East"))]
  expect advice_for([fair, pasture("East", 1150), pasture("West", 1151)] + others) == "Cria to East"
  expect advice_for([pasture("East", 1150), pasture("West", 1149), fair] + others) == "Cria to Fair"
}

test "between equal feed, the longer rested wins, and then the first listed" {
  west = pasture("West", 1500)
  expect advice_for([pasture("East", 1500), west, cria]) == "Cria to East"

  // East loses its day of rest, but is owed none.
  crossing = [cria, open("Home", "East"), "2026-09-01 close Home East"]
  expect advice_for([pasture("East", 1500), west] + crossing) == "Cria to West"
  expect advice_for([pasture("East", 1501), west] + crossing) == "Cria to East"
}

test "a herd that stays or has to wait leaves the ground to a smaller one" {
  toro = "herd Toro in Home 1 bull"
  expect advice_for([pasture("Thin", 869), cria, toro]) == "Cria waits, Toro to Thin"
  expect advice_for([fair, lush, "herd Cria in Fair 10 cows", toro]) == "Cria stays, Toro to Lush"
}

test "a herd goes to its first choice, however much feed other ground has" {
  ground = [fair, lush, pasture("Thin", 870), cria]
  expect advice_for(ground + ["prefer Cria Thin Fair"]) == "Cria to Thin"
  expect advice_for(ground + ["prefer Cria Fair Thin"]) == "Cria to Fair"
}

test "a preferred pasture with less than a week's feed is passed over" {
  thin = pasture("Thin", 869)
  expect advice_for([fair, lush, thin, cria, "prefer Cria Thin Fair"]) == "Cria to Fair"
  expect advice_for([fair, lush, thin, cria, "prefer Cria Thin"]) == "Cria to Lush"
  expect advice_for([thin, cria, "prefer Cria Thin"]) == "Cria waits"
}

test "a preferred pasture's feed is counted with that of those joined to it" {
  others = [lush, pasture("East", 835), cria, open("East", "West"), "prefer Cria West"]
  expect advice_for([pasture("West", 835)] + others) == "Cria to West"
  expect advice_for([pasture("West", 834)] + others) == "Cria to Lush"
}

test "a preferred pasture is passed over while it, or one open to it, is owed rest" {
  house = pasture("House", 1500)
  others: List<Text> = [fair, lush, cria, "prefer Cria House Fair"]
  expect advice_for(["{house} owed 1"] + others) == "Cria to House"
  expect advice_for(["{house} owed 2"] + others) == "Cria to Fair"
  expect advice_for([house, "{pasture("Tired", 900)} owed 2", open("House", "Tired")] + others)
    == "Cria to Fair"
  expect advice_for([house, "herd Toro in House 1 bull"] + others) == "Cria to Fair, Toro stays"
}

test "a herd that has to leave its preferred pasture isn't sent back into it" {
  lines: List<Text> = [
    "pasture Big 100 ha 3000 kg/ha rest 30",
    "herd Cria in Home 600 cows",
    "prefer Cria Home",
  ]
  expect advice_for(lines, home: "9000 kg/ha") == "Cria to Big"
}

test "a preference reserves nothing, and moves no herd that would stay" {
  others: List<Text> = [fair, lush, cria, "herd Alta in Home 9 cows"]
  expect advice_for(others + ["prefer Alta Lush"]) == "Cria to Lush, Alta to Fair"
  expect advice_for(others + ["prefer Cria Fair", "prefer Alta Fair"])
    == "Cria to Fair, Alta to Lush"
  expect advice_for([lush, cria, "prefer Cria Lush"], home: "880 kg/ha") == "Cria stays"
}

test "a preference stays with its name through a split, a mix and a sale" {
  lote = "2026-09-01 split Lote from Cria 9 cows"
  mix = "2026-09-01 mix Cria into Lote"
  others: List<Text> = [fair, lush, cria, "prefer Cria Fair"]
  expect advice_for(others + [lote]) == "Lote to Lush, Cria to Fair"
  expect advice_for(others + [lote, mix]) == "Lote to Lush"
  expect advice_for(
    others + ["2026-09-01 sold Cria 10 cows", "2026-09-01 bought Cria in Home 1 bull"]
  ) == "Cria to Fair"
}

// A, B and C are joined, and are owed these days. Home is owed more, but is behind a closed gate.
fn most_owed(a: Int, b: Int, c: Int) -> Text {
  joined =
    [("A", a), ("B", b), ("C", c)].map(((name, days)) => { "{pasture(name, 900)} owed {days + 1}" })
  ranch = after_a_day(one_day_book(joined + [cria, open("A", "B"), open("C", "B")], "800 kg/ha"))
  owed_rest_near(ranch, 2).map(at => ranch.pastures[at].name) else "none"
}

test most_owed {
  0, 0, 0 => "none"
  0, 0, 1 => "C"
  9, 5, 2 => "A"
  5, 9, 7 => "B"
  2, 5, 9 => "C"
  9, 0, 9 => "A"
}
