// The foreman's book for one season, and how it's read. README.md describes its lines.
import time { Date }
import ./cattle { Class, ClassChange, Heads, Lot, can_become }
import ./gates { Gate }
import ./herds { Herd, none_is_empty }
import ./line_breaks

// These ranges are far beyond any ranch. They catch slips of the pen, and keep the sums in range.
pub type Tenths = Decimal(1)
pub type Hectares = Tenths where 0.1 <= it <= 1_000_000
const max_kg_per_ha = 50_000
const max_grazed_kg_per_ha = 1_000_000
const max_head = 10_000_000
pub const max_rest_days = 1000

pub data Pasture {
  name: Text,
  hectares: Hectares,
  opening_kg_per_ha: Size,
  rest_days: Size,                     // the rest that it needs after light grazing
  opening_owed_days: Size,             // the rest that it's still owed from last season
  opening_grazed_kg_per_ha: Size = 0,  // what was grazed then, since its last finished rest
} where rest_days >= 1 and not name.has(' ')

// Herds go by name, since they come and go. Pastures go by their position in the book.
pub type Action =
  | move(herd: Text, to: Size)
  | split(herd: Text, new_herd: Text, heads: Lot)
  | mix(herd: Text, into: Text)
  | open(Gate)
  | close(Gate)
  | born(herd: Text, calves: Size)
  | bought(herd: Text, heads: Lot)
  | bought_in(new_herd: Text, pasture: Size, heads: Lot)
  | sold(herd: Text, heads: Lot)
  | died(herd: Text, heads: Lot)
  | reclass(herd: Text, change: ClassChange)

pub data Entry { line: Size, happened: Date, entered: Date, action: Action }

pub data Season { first: Date, last: Date } where first <= last

// Where a herd goes if it can, first choice first.
pub data Preference { line: Size, pastures: List<Size> }

pub data Book {
  season: Season,
  pastures: List<Pasture> = [],
  herds: Map<Text, Herd> = Map(),              // as they are when the season opens
  entries: List<Entry> = [],                   // in the order of their lines
  preferences: Map<Text, Preference> = Map(),  // by the herd's name
}

pub spec fn Book.is_within_season(self) -> Bool {
  every entry in @entries { @season.first <= entry.happened <= @season.last }
}

pub spec fn has_distinct_names(pastures: [Pasture]) -> Bool {
  every a, pasture in pastures {
    every b in 0..a { pastures[b].name != pasture.name }
  }
}

pub data BookError { line: Size, message: Text }

BookError is Shown {
  fn text(self) -> Text { "line {@line}: {@message}" }
}

// What's wrong with a line, before its number is known.
data Mistake { message: Text }

fn mistake(take message: Text) -> Mistake { Mistake { message } }

const season_form = "the book has to begin with `season FIRST-DAY to LAST-DAY`"

pub fn parse(text: Str) -> Book {
  claim if succeeds {
    result.is_within_season()
      and has_distinct_names(result.pastures)
      and none_is_empty(result.herds)
  }

  var so_far: Book? = none
  for index, line in text.trim_prefix("\u{feff}").lines() {
    if line_breaks.mistake_in(line) is some(message) { fail BookError { line: index + 1, message } }

    words = line.cut('#').0.words().list()
    if words.is_empty() { continue }

    {
      if words.any(word => word.chars.any(char => char.is_unsafe_to_print())) {
        fail mistake("the line has a control character in it")
      }

      if edit so_far is some(book) {
        book.add_line(index + 1, words)
      } else {
        so_far = Book { season: parse_season(words) }
      }
    } catch e {
      fail BookError { line: index + 1, message: e.message }
    }
  }

  whole = so_far else fail BookError { line: 1, message: season_form }
  whole.check_preferred_herds()
  whole
}

// A `prefer` line may come before its herd, so this needs the whole book.
fn Book.check_preferred_herds(self) {
  var started = Set.of(@herds.keys())
  for entry in @entries {
    if entry.action is :split(_, new_herd, _) | :bought_in(new_herd, _, _) {
      _ = started.add(new_herd)
    }
  }

  for name, preference in @preferences {
    if not started.has(name) {
      fail BookError {
        line: preference.line,
        message: "nothing in the book starts a herd named {name}",
      }
    }
  }
}

fn parse_date(word: Str) -> Date {
  Date.parse(word) else fail mistake("expected a date such as 2026-09-01, but found {word}")
}

fn parse_number(word: Str, what: Str, low: Size, high: Size) -> Size {
  if word.to_int() is some(number) and low <= number <= high { return number }
  fail mistake("{what} has to be a whole number from {low} to {high}, but is {word}")
}

fn parse_season(words: [Str]) -> Season {
  ["season", first_word, "to", last_word] = words else fail mistake(season_form)
  first = parse_date(first_word)
  last = parse_date(last_word)
  if first.year == 0 { fail mistake("there's no year 0") }  // Nor can Python hold such a date.
  if last < first { fail mistake("the season ends before it begins") }
  Season { first, last }
}

fn parse_class(noun: Str) -> Class {
  Class.all.first_where(class => noun == class.name or noun == class.singular)
    else fail mistake("{noun} isn't one of {Class.all.map(class => class.name).join(", ")}")
}

fn parse_head_count(word: Str) -> Size { parse_number(word, "a head count", 1, max_head) }

// Reads words such as `120 cows 1 bull`.
fn parse_heads(words: [Str]) -> Lot {
  if words.is_empty() {
    fail mistake("expected a head count, such as `120 cows 90 calves`")
  }

  var heads = Heads {}
  for pair in words.chunks(2) {
    [count, noun] = pair else fail mistake("expected a count and a class, but found only {pair[0]}")
    class = parse_class(noun)
    if heads.of(class) > 0 { fail mistake("{class.name} are counted twice") }
    heads.of(class) = parse_head_count(count)
  }

  heads
}

fn parse_calves(words: [Str]) -> Size {
  heads = parse_heads(words)
  if heads != (Heads { calves: heads.calves }) { fail mistake("only calves can be born") }
  heads.calves
}

fn parse_class_change(words: [Str]) -> ClassChange {
  [count, old_noun, "as", new_noun] =
    words else fail mistake("expected one change of class, such as `50 calves as heifers`")
  was = parse_class(old_noun)
  becomes = parse_class(new_noun)
  if not can_become(was, becomes) { fail mistake("{was.name} can't become {becomes.name}") }
  ClassChange { count: parse_head_count(count), was, becomes }
}

fn parse_hectares(word: Str) -> Hectares? {
  // `read` allows extra zeros, but in Uruguay 1.200 is twelve hundred.
  if word.cut('.').1 is some(decimals) and decimals.size > 1 { return none }
  Hectares.of(try Tenths.read(word))
}

fn parse_pasture(words: [Str]) -> Pasture {
  form = "expected `pasture NAME AREA ha GRASS kg/ha rest DAYS`, "
    + "and perhaps `owed DAYS` or `owed DAYS grazed KG`"
  [name, area, "ha", grass, "kg/ha", "rest", rest, ..] = words else fail mistake(form)
  hectares = parse_hectares(area) else fail mistake(
    "an area has to be from 0.1 to 1000000, with at most one decimal, but is {area}"
  )

  opening_kg_per_ha = parse_number(grass, "the grass", 0, max_kg_per_ha)
  rest_days = parse_number(rest, "the rest", 1, max_rest_days)
  (owed, grazed) = match words[7..] {
    [] => ("0", "0")
    ["owed", days] => (days, "0")
    ["owed", days, "grazed", kg] => (days, kg)
    else => fail mistake(form)
  }

  opening_owed_days = parse_number(owed, "the rest owed", 0, max_rest_days)
  opening_grazed_kg_per_ha = parse_number(grazed, "the grazing", 0, max_grazed_kg_per_ha)
  if opening_owed_days == 0 and opening_grazed_kg_per_ha > 0 {
    fail mistake("a pasture that's owed no rest has no grazing to carry over")
  }

  Pasture {
    name,
    hectares,
    opening_kg_per_ha,
    rest_days,
    opening_owed_days,
    opening_grazed_kg_per_ha,
  }
}

fn Book.find_pasture(self, name: Str) -> Size {
  @pastures.find_where(pasture => pasture.name == name)
    else fail mistake("no pasture named {name} is listed above this line")
}

fn Book.parse_gate(self, a: Str, b: Str) -> Gate {
  if a == b { fail mistake("a gate has to be between two pastures") }
  Gate { a: @find_pasture(a), b: @find_pasture(b) }
}

fn Book.parse_preference(self, line: Size, names: [Str]) -> Preference {
  var pastures = List<Size>()
  for name in names {
    pasture = @find_pasture(name)
    if pastures.has(pasture) { fail mistake("{name} is preferred twice") }
    pastures.push(pasture)
  }

  Preference { line, pastures }
}

fn Book.parse_action(self, words: [Str]) -> Action {
  match words {
    ["move", herd, "to", pasture] => :move(herd, @find_pasture(pasture))
    ["split", new_herd, "from", herd, ..] => :split(herd, new_herd, parse_heads(words[4..]))
    ["mix", herd, "into", host] => :mix(herd, host)
    ["open", a, b] => :open(@parse_gate(a, b))
    ["close", a, b] => :close(@parse_gate(a, b))
    ["born", herd, ..] => :born(herd, parse_calves(words[2..]))
    ["bought", new_herd, "in", pasture, ..] =>
      :bought_in(new_herd, @find_pasture(pasture), parse_heads(words[4..]))
    ["bought", herd, ..] => :bought(herd, parse_heads(words[2..]))
    ["sold", herd, ..] => :sold(herd, parse_heads(words[2..]))
    ["died", herd, ..] => :died(herd, parse_heads(words[2..]))
    ["reclass", herd, ..] => :reclass(herd, parse_class_change(words[2..]))
    else => fail mistake(
      "expected `move HERD to PASTURE`, `split NEW from HERD COUNTS`, `mix HERD into HERD`, "
        + "`open PASTURE PASTURE`, `close PASTURE PASTURE`, `born HERD COUNT calves`, "
        + "`bought HERD COUNTS`, `bought NEW in PASTURE COUNTS`, `sold HERD COUNTS`, "
        + "`died HERD COUNTS` or `reclass HERD COUNT CLASS as CLASS`"
    )
  }
}

// The word for the date, if the entry ends with `entered DATE`.
fn entered_date_in(words: [Str]) -> Str? {
  match words {
    ["open" | "close", _, _] => none  // Both words are pastures, even if one is named entered.
    [.., "entered", when] => when
    else => none
  }
}

fn Book.parse_entry(self, line: Size, happened: Date, words: [Str]) -> Entry {
  if not @season.first <= happened <= @season.last {
    fail mistake("{happened} is outside the season")
  }

  when = entered_date_in(words)
    else return Entry { line, happened, entered: happened, action: @parse_action(words) }

  entered = parse_date(when)
  if entered < happened {
    fail mistake("it can't have been entered before it happened")
  }

  Entry { line, happened, entered, action: @parse_action(words[..words.size - 2]) }
}

fn Book.add_line(edit self, line: Size, words: [Str]) {
  claim if (old self).is_within_season() { @is_within_season() }
  claim if has_distinct_names(old @pastures) { has_distinct_names(@pastures) }
  claim if none_is_empty(old @herds) { none_is_empty(@herds) }

  match words {
    ["season", ..] => fail mistake("a book has only one season")
    ["pasture", ..] => {
      pasture = parse_pasture(words[1..])
      if @pastures.any(other => other.name == pasture.name) {
        fail mistake("there's already a pasture named {pasture.name}")
      }

      @pastures.push(pasture)
    }
    ["herd", name, "in", pasture, ..] => {
      if @herds.has(name) { fail mistake("there's already a herd named {name}") }
      @herds[name] = Herd { pasture: @find_pasture(pasture), heads: parse_heads(words[4..]) }
    }
    ["herd", ..] => fail mistake("expected `herd NAME in PASTURE COUNTS`")
    ["prefer", herd, _, ..] => {
      if @preferences.has(herd) { fail mistake("{herd} already has a `prefer` line") }
      @preferences[herd] = @parse_preference(line, words[2..])
    }
    ["prefer", ..] => fail mistake("expected `prefer HERD PASTURE`, and perhaps more pastures")
    else => {
      happened = Date.parse(words[0]) else fail mistake(
        "expected `pasture`, `herd`, `prefer` or a date such as 2026-09-01, but found {words[0]}"
      )
      @entries.push(@parse_entry(line, happened, words[1..]))
    }
  }
}
