const opening = """
  season 2026-09-01 to 2026-09-30
  pasture Bajo 80 ha 1400 kg/ha rest 30
  pasture Cañada 2.5 ha 900 kg/ha rest 40 owed 12
  herd Cria in Cañada 120 cows 1 bull
  """

fn september(day: Int) -> Date { Date.of(2026, 9, day) else panic("September has that day") }

// The message for a book whose fifth line is this one.
fn refusal(line: Str) -> Text {
  _ = parse("{opening}\n{line}") catch e {
    expect e.line == 5
    return e.message
  }

  "accepted"
}

// The action that's read from an entry with these words.
fn action(words: Str) -> Action { parse("{opening}\n2026-09-09 {words}").entries[0].action }

// The whole book

test "every kind of line is read" {
  entries = """
    2026-09-03 move Cria to Bajo   # after the rain
    2026-09-02 split Toros from Cria 1 bull entered 2026-09-20

    2026-09-05 mix Toros into Cria
    2026-09-01 open Bajo Cañada
    2026-09-30 close Cañada Bajo
    """
  book = parse("\u{feff}{opening}\r\n{entries}")

  expect book.season == Season { first: september(1), last: september(30) }
  expect book.pastures[0].opening_owed_days == 0
  expect book.pastures[1] == Pasture {
    name: "Cañada",
    hectares: 2.5,
    opening_kg_per_ha: 900,
    rest_days: 40,
    opening_owed_days: 12,
  }

  expect book.herds.get("Cria") == Herd { pasture: 1, heads: Heads { cows: 120, bulls: 1 } }
  expect book.entries.map(entry => entry.action) == [
    :move("Cria", 0),
    :split("Cria", "Toros", Heads { bulls: 1 }),
    :mix("Toros", "Cria"),
    :open(Gate { a: 0, b: 1 }),
    :close(Gate { a: 1, b: 0 }),
  ]
  expect book.entries.map(entry => (entry.line, entry.happened.day, entry.entered.day))
    == [(5, 3, 3), (6, 2, 20), (8, 5, 5), (9, 1, 1), (10, 30, 30)]
}

test "a book has to begin with its season" {
  expect parse(each("", "# nothing", "pasture Bajo 80 ha 1400 kg/ha rest 30")) fails BookError {
    line: 1,
    message: season_form,
  }

  expect parse("\nseason 2026-09-02 to 2026-09-01") fails BookError {
    line: 2,
    message: "the season ends before it begins",
  }
}

expect parse("season 0000-01-01 to 0000-01-02") fails BookError {
  line: 1,
  message: "there's no year 0",
}

// An editor shows these as two lines, since a CR by itself ends one.
expect refusal("2026-09-03 move Cria to Bajo  # after the rain\r2026-09-04 open Bajo Cañada")
  == "a line has to end in LF or CR LF"

test "however its lines end, a book is read whole or refused" (commented: [Bool; 5]) {
  lines = "{opening}\n2026-09-04 open Bajo Cañada".lines()
  odd_one = each(0..lines.size - 1)
  ending = each("\n", "\r\n", "\r\r\n", "\r", "\x0b", "\x0c", "\u{85}", "\u{2028}", "\u{2029}")

  var text = ""
  for at, line in lines {
    text += line
    if commented[at] { text += "\t# pasted from a phone\u{200e}" }
    text += if at == odd_one { ending } else { "\n" }
  }

  if ending.ends_with("\n") {
    expect parse(text) == parse(lines.join("\n"))
  } else {
    expect parse(text) fails BookError { .. }
  }
}

// Mistakes in one line

test refusal {
  // Seasons and pastures.
  "season 2026-09-01 to 2026-09-30"            => "a book has only one season"
  "pasture Bajo 1 ha 1 kg/ha rest 1"           => "there's already a pasture named Bajo"
  "pasture Alto 0 ha 1 kg/ha rest 1"           => "an area has to be from 0.1 to 1000000, with at most one decimal, but is 0"
  "pasture Alto 1.25 ha 1 kg/ha rest 1"        => "an area has to be from 0.1 to 1000000, with at most one decimal, but is 1.25"
  "pasture Alto 1 ha 1.400 kg/ha rest 1"       => "the grass has to be a whole number from 0 to 50000, but is 1.400"
  "pasture Alto 1 ha 1 kg/ha rest 0"           => "the rest has to be a whole number from 1 to 1000, but is 0"
  "pasture Alto 1 ha 1 kg/ha rest 1 owed"      => "expected `pasture NAME AREA ha GRASS kg/ha rest DAYS`, and perhaps `owed DAYS` or `owed DAYS grazed KG`"

  // In Uruguay, this is how twelve hundred is written.
  "pasture Alto 1.200 ha 1500 kg/ha rest 30"   => "an area has to be from 0.1 to 1000000, with at most one decimal, but is 1.200"

  // Herds and their counts.
  "herd Cria in Bajo 1 cow"                    => "there's already a herd named Cria"
  "herd Lote Bajo 1 cow"                       => "expected `herd NAME in PASTURE COUNTS`"
  "herd Lote in Alto 1 cow"                    => "no pasture named Alto is listed above this line"
  "herd Lote in Bajo"                          => "expected a head count, such as `120 cows 90 calves`"
  "herd Lote in Bajo 1 cow 2"                  => "expected a count and a class, but found only 2"
  "herd Lote in Bajo 1 cow 2 cows"             => "cows are counted twice"
  "herd Lote in Bajo 2 cows 1 bull 3 cows"     => "cows are counted twice"
  "herd Lote in Bajo 9 sheep"                  => "sheep isn't one of cows, bulls, steers, heifers, calves"
  "herd Lote in Bajo -1 cows"                  => "a head count has to be a whole number from 1 to 10000000, but is -1"
  "herd \x1b[2J in Bajo 1 cow"                 => "the line has a control character in it"

  // Dates and gates.
  "2026-09-31 move Cria to Bajo"               => "expected `pasture`, `herd`, `prefer` or a date such as 2026-09-01, but found 2026-09-31"
  "2026-08-31 move Cria to Bajo"               => "2026-08-31 is outside the season"
  "2026-10-01 move Cria to Bajo"               => "2026-10-01 is outside the season"
  "2026-09-09 move Cria to Bajo entered 2026-09-08" => "it can't have been entered before it happened"
  "2026-09-09 move Cria to Bajo entered 2026-12-01" => "accepted"
  "2026-09-09 open Bajo Bajo"                  => "a gate has to be between two pastures"
  "2026-09-09 move Cria to Bajo entered 9/9"   => "expected a date such as 2026-09-01, but found 9/9"

  // Changes of stock.
  "2026-09-09 reclass Cria 2 calves"           => "expected one change of class, such as `50 calves as heifers`"
  "2026-09-09 reclass Cria 2 calves 1 bull as steers" => "expected one change of class, such as `50 calves as heifers`"
  "2026-09-09 reclass Cria 2 calves as oxen"   => "oxen isn't one of cows, bulls, steers, heifers, calves"
  "2026-09-09 reclass Cria 0 calves as bulls"  => "a head count has to be a whole number from 1 to 10000000, but is 0"
  "2026-09-09 reclass Cria 10000000 calves as bulls" => "accepted"
  "2026-09-09 reclass Cria 10000001 calves as bulls" => "a head count has to be a whole number from 1 to 10000000, but is 10000001"
  "2026-09-09 born Cria 2 heifers"             => "only calves can be born"
  "2026-09-09 born Cria 2 calves 1 bull"       => "only calves can be born"
  "2026-09-09 bought Lote in Alto 1 cow"       => "no pasture named Alto is listed above this line"

  // Preferences.
  "prefer"                                     => "expected `prefer HERD PASTURE`, and perhaps more pastures"
  "prefer Cria"                                => "expected `prefer HERD PASTURE`, and perhaps more pastures"
  "prefer Cria # Bajo"                         => "expected `prefer HERD PASTURE`, and perhaps more pastures"
  "prefer Cria Bajo Cañada Bajo"               => "Bajo is preferred twice"
  "prefer Cria Bajo Alto"                      => "no pasture named Alto is listed above this line"
  "prefer Cria Bajo entered 2026-09-09"        => "no pasture named entered is listed above this line"
  "prefer cria Bajo"                           => "nothing in the book starts a herd named cria"

  // The largest number of each kind is accepted, and the next is refused.
  "pasture Alto 1000000 ha 50000 kg/ha rest 1000 owed 1000" => "accepted"
  "pasture Alto 1000000.1 ha 1 kg/ha rest 1"   => "an area has to be from 0.1 to 1000000, with at most one decimal, but is 1000000.1"
  "pasture Alto 1 ha 50001 kg/ha rest 1"       => "the grass has to be a whole number from 0 to 50000, but is 50001"
  "pasture Alto 1 ha 1 kg/ha rest 1001"        => "the rest has to be a whole number from 1 to 1000, but is 1001"
  "pasture Alto 1 ha 1 kg/ha rest 1 owed 1001" => "the rest owed has to be a whole number from 0 to 1000, but is 1001"
  "herd Lote in Bajo 10000000 cows"            => "accepted"
  "herd Lote in Bajo 10000001 cows"            => "a head count has to be a whole number from 1 to 10000000, but is 10000001"
}

test "a line of no known form is refused with the form that's expected" {
  expect refusal("pasture Alto 80").starts_with("expected `pasture NAME")
  expect refusal("2026-09-09 sell Cria").starts_with("expected `move HERD to PASTURE`")
  expect refusal("2026-09-09 prefer Cria Bajo").starts_with("expected `move HERD to PASTURE`")
}

// Names

test "names have to match exactly" {
  name = each("cañada", "Canada", "Cañad")
  expect refusal("herd Lote in {name} 1 cow") == "no pasture named {name} is listed above this line"
  expect refusal("pasture {name} 1 ha 1 kg/ha rest 1") == "accepted"
}

const book_words = """
  season pasture herd prefer to ha kg/ha rest owed grazed in move split from mix into open close
  born bought sold died reclass as entered cows calf 1 2026-09-20
  """

test "any of the book's own words can be a name, in any entry, late or not" {
  name: Text = each(book_words.words().list())
  (ending, entered_day) = each(("", 9), (" entered 2026-09-12", 12))
  calf = Heads { calves: 1 }
  entries: List<(Text, Action)> = [
    ("move {name} to {name}", :move(name, 2)),
    ("split {name} from {name} 1 calf", :split(name, name, calf)),
    ("mix {name} into {name}", :mix(name, name)),
    ("open {name} Bajo", :open(Gate { a: 2, b: 0 })),
    ("open Bajo {name}", :open(Gate { a: 0, b: 2 })),
    ("close {name} Bajo", :close(Gate { a: 2, b: 0 })),
    ("close Bajo {name}", :close(Gate { a: 0, b: 2 })),
    ("born {name} 1 calf", :born(name, 1)),
    ("bought {name} 1 calf", :bought(name, calf)),
    ("bought {name} in {name} 1 calf", :bought_in(name, 2, calf)),
    ("sold {name} 1 calf", :sold(name, calf)),
    ("died {name} 1 calf", :died(name, calf)),
    (
      "reclass {name} 1 calf as bull",
      :reclass(name, ClassChange { count: 1, was: :calves, becomes: :bulls }),
    ),
  ]
  for (words, expected) in entries {
    book = parse("{opening}\npasture {name} 1 ha 1 kg/ha rest 1\n2026-09-09 {words}{ending}")
    expect book.entries.map(entry => (entry.action, entry.entered))
      == [(expected, september(entered_day))]
  }
}

// Numbers

test "an area is read just as it's written, with one decimal or none" (hectares: Hectares) {
  word = each("{hectares}", "{hectares}".trim_suffix(".0"))
  expect parse("{opening}\npasture Alto {word} ha 1 kg/ha rest 1").pastures[2].hectares == hectares
}

type Digit = Int where 0 <= it <= 9
type Thousands = Int where 1 <= it <= 999

// N stands for each of the book's numbers in turn.
test "a number with its thousands marked is refused" (thousands: Thousands, digits: [Digit; 3]) {
  line = each(
    "pasture Alto N ha 1 kg/ha rest 1",
    "pasture Alto 1 ha N kg/ha rest 1",
    "pasture Alto 1 ha 1 kg/ha rest N",
    "pasture Alto 1 ha 1 kg/ha rest 1 owed N",
    "pasture Alto 1 ha 1 kg/ha rest 1 owed 1 grazed N",
    "herd Lote in Bajo N cows",
    "2026-09-09 split Lote from Cria N cows",
    "2026-09-09 reclass Cria N heifers as cows",
  )
  marked = "{thousands}{each(".", ",")}{digits[0]}{digits[1]}{digits[2]}"
  expect refusal(line.replace("N", marked)).ends_with("but is {marked}")
}

// Grazing that's carried over

// The grazing that's read from a pasture's line with this ending, or else the refusal.
fn grazing_in(ending: Str) -> Text {
  book = parse("{opening}\npasture Alto 1 ha 1 kg/ha rest 1 {ending}") catch e { return e.message }
  "{book.pastures[2].opening_grazed_kg_per_ha}"
}

test grazing_in {
  ""                      => "0"
  "owed 45"               => "0"
  "owed 45 grazed 500"    => "500"
  "owed 1 grazed 1000000" => "1000000"
  "owed 1 grazed 1000001" => "the grazing has to be a whole number from 0 to 1000000, but is 1000001"
  "owed 1 grazed -1"      => "the grazing has to be a whole number from 0 to 1000000, but is -1"
  "owed 0 grazed 0"       => "0"
  "owed 0 grazed 1"       => "a pasture that's owed no rest has no grazing to carry over"
}

test "grazed comes only after owed, and ends the line" {
  ending = each("grazed 0", "grazed 5 owed 9", "owed 9 grazed", "owed 9 grazed 5 kg/ha")
  expect grazing_in(ending).starts_with("expected `pasture NAME")
}

// Changes of stock

test "each change of stock is read" {
  expect action("born Cria 1 calf") == :born("Cria", 1)
  expect action("bought Cria 2 bulls 1 heifer") == :bought("Cria", Heads { bulls: 2, heifers: 1 })
  expect action("bought Lote in Cañada 60 steers") == :bought_in("Lote", 1, Heads { steers: 60 })
  expect action("bought in 2 bulls") == :bought("in", Heads { bulls: 2 })
  expect action("sold Cria 6 cows 1 bull") == :sold("Cria", Heads { cows: 6, bulls: 1 })
  expect action("died Cria 1 cow entered 2026-10-02") == :died("Cria", Heads { cows: 1 })
}

test "just five changes of class are allowed, in the singular or the plural" {
  allowed = ["calf heifer", "calf steer", "calf bull", "heifer cow", "bull steer"]
  was = each(Class.all)
  becomes = each(Class.all)
  words = "reclass Cria 3 {each(was.name, was.singular)} as {each(becomes.name, becomes.singular)}"
  if allowed.has("{was.singular} {becomes.singular}") {
    expect action(words) == :reclass("Cria", ClassChange { count: 3, was, becomes })
  } else {
    expect refusal("2026-09-09 {words}") == "{was.name} can't become {becomes.name}"
  }
}

test "every entry's counts are written and limited as a split's are" {
  start = each("born Cria", "bought Cria", "bought Lote in Bajo", "sold Cria", "died Cria")
  counts = each(
    "",
    "3",
    "calves",
    "0 calves",
    "10000000 calves",
    "10000001 calves",
    "1.200 calves",
    "9 sheep",
    "1 calf 2 calves",
  )
  expect refusal("2026-09-09 {start} {counts}")
    == refusal("2026-09-09 split Lote from Cria {counts}")
}

// Preferences

test "a preference is read in its own order, and is no entry" {
  book = parse("{opening}\nprefer Cria Cañada Bajo  # near the house")
  expect book.preferences.get("Cria") == Preference { line: 5, pastures: [1, 0] }
  expect Book { ..book, preferences: Map() } == parse(opening)
}

expect refusal("prefer Cria Alto\npasture Alto 1 ha 1 kg/ha rest 1")
  == "no pasture named Alto is listed above this line"

test "a preference may come before or after whatever starts its herd" {
  start = each(
    "herd Lote in Bajo 1 cow",
    "2026-09-09 split Lote from Cria 1 cow",
    "2026-09-09 bought Lote in Bajo 1 cow entered 2026-12-01",
  )
  expect refusal(each("prefer Lote Bajo\n{start}", "{start}\nprefer Lote Bajo")) == "accepted"
}

test "an entry that only mentions a herd doesn't start it" {
  entry = each(
    "bought Lote 1 cow",
    "split Punta from Lote 1 cow",
    "mix Cria into Lote",
    "born Lote 1 calf",
    "move Lote to Bajo",
  )
  expect refusal("prefer Lote Bajo\n2026-09-09 {entry}")
    == "nothing in the book starts a herd named Lote"
}

test "of several preferences for unknown herds the first is named, but after a bad line" {
  unknown = "prefer Zaina Bajo\nprefer Baya Bajo"
  expect refusal(unknown) == "nothing in the book starts a herd named Zaina"
  expect parse("{opening}\n{unknown}\nherd Zaina in Bajo") fails BookError { line: 7, .. }
}
