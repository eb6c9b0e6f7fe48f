// Reads the foreman's book. README.md describes its lines.
import time { Date }
import ./book {
  Action, Book, BookError, Entry, Hectares, Pasture, Preference, Season, Tenths, has_distinct_names,
}
import ./cattle { Class, ClassChange, Heads, Lot, can_become }
import ./gates { Gate }
import ./herds { Herd, none_is_empty }
import ./line_breaks

// These limits are far beyond any ranch. They catch slips of the pen, and keep the sums in range.
const max_kg_per_ha = 50_000
const max_grazed_kg_per_ha = 1_000_000
const max_head = 10_000_000
const max_rest_days = 1000

// What's wrong with a line, before its number is known.
data Mistake { message: Text }

fn mistake(take message: Text) -> Mistake { Mistake { message } }

const season_form = "the book has to begin with `season FIRST-DAY to LAST-DAY`"

pub fn parse(text: Str) -> Book {
  claim if succeeds {
    result.is_within_season()
      and has_distinct_names(result.pastures)
      and none_is_empty(result.herds)
  }

  var so_far: Book? = none
  for index, line in text.trim_prefix("\u{feff}").lines() {
    if line_breaks.mistake_in(line) is some(message) { fail BookError { line: index + 1, message } }

    words = line.cut('#').0.words().list()
    if words.is_empty() { continue }

    {
      if words.any(word => word.chars.any(char => char.is_unsafe_to_print())) {
        fail mistake("the line has a control character in it")
      }

      if edit so_far is some(book) {
        add_line(edit book, index + 1, words)
      } else {
        so_far = Book { season: parse_season(words) }
      }
    } catch e {
      fail BookError { line: index + 1, message: e.message }
    }
  }

  whole = so_far else fail BookError { line: 1, message: season_form }
  check_preferred_herds(whole)
  whole
}

// A `prefer` line may come before its herd, so this needs the whole book.
fn check_preferred_herds(book: Book) {
  var started = Set.of(book.herds.keys())
  for entry in book.entries {
    if entry.action is :split(_, new_herd, _) | :bought_in(new_herd, _, _) {
      _ = started.add(new_herd)
    }
  }

  for name, preference in book.preferences {
    if not started.has(name) {
      fail BookError {
        line: preference.line,
        message: "nothing in the book starts a herd named {name}",
      }
    }
  }
}

fn parse_date(word: Str) -> Date {
  Date.parse(word) else fail mistake("expected a date such as 2026-09-01, but found {word}")
}

fn parse_number(word: Str, what: Str, low: Size, high: Size) -> Size {
  if word.to_int() is some(number) and low <= number <= high { return number }
  fail mistake("{what} has to be a whole number from {low} to {high}, but is {word}")
}

fn parse_season(words: [Str]) -> Season {
  ["season", first_word, "to", last_word] = words else fail mistake(season_form)
  first = parse_date(first_word)
  last = parse_date(last_word)
  if first.year == 0 { fail mistake("there's no year 0") }  // Nor can Python hold such a date.
  if last < first { fail mistake("the season ends before it begins") }
  Season { first, last }
}

fn parse_class(noun: Str) -> Class {
  Class.all.first_where(class => noun == class.name or noun == class.singular)
    else fail mistake("{noun} isn't one of {Class.all.map(class => class.name).join(", ")}")
}

fn parse_head_count(word: Str) -> Size { parse_number(word, "a head count", 1, max_head) }

// Reads words such as `120 cows 1 bull`.
fn parse_heads(words: [Str]) -> Lot {
  if words.is_empty() {
    fail mistake("expected a head count, such as `120 cows 90 calves`")
  }

  var heads = Heads {}
  for pair in words.chunks(2) {
    [count, noun] = pair else fail mistake("expected a count and a class, but found only {pair[0]}")
    class = parse_class(noun)
    if heads.of(class) > 0 { fail mistake("{class.name} are counted twice") }
    heads.of(class) = parse_head_count(count)
  }

  heads
}

fn parse_calves(words: [Str]) -> Size {
  heads = parse_heads(words)
  if heads != (Heads { calves: heads.calves }) { fail mistake("only calves can be born") }
  heads.calves
}

fn parse_class_change(words: [Str]) -> ClassChange {
  [count, old_noun, "as", new_noun] =
    words else fail mistake("expected one change of class, such as `50 calves as heifers`")
  was = parse_class(old_noun)
  becomes = parse_class(new_noun)
  if not can_become(was, becomes) { fail mistake("{was.name} can't become {becomes.name}") }
  ClassChange { count: parse_head_count(count), was, becomes }
}

fn parse_hectares(word: Str) -> Hectares? {
  // `read` allows extra zeros, but in Uruguay 1.200 is twelve hundred.
  if word.cut('.').1 is some(decimals) and decimals.size > 1 { return none }
  Hectares.of(try Tenths.read(word))
}

const pasture_form = "expected `pasture NAME AREA ha GRASS kg/ha rest DAYS`, "
  + "and perhaps `owed DAYS` or `owed DAYS grazed KG`"

fn parse_owed(word: Str) -> Size { parse_number(word, "the rest owed", 0, max_rest_days) }
fn parse_grazed(word: Str) -> Size { parse_number(word, "the grazing", 0, max_grazed_kg_per_ha) }

fn parse_pasture(words: [Str]) -> Pasture {
  [name, area, "ha", grass, "kg/ha", "rest", rest, ..] = words else fail mistake(pasture_form)
  hectares = parse_hectares(area) else fail mistake(
    "an area has to be from 0.1 to 1000000, with at most one decimal, but is {area}"
  )

  opening_kg_per_ha = parse_number(grass, "the grass", 0, max_kg_per_ha)
  rest_days = parse_number(rest, "the rest", 1, max_rest_days)
  (opening_owed_days, opening_grazed_kg_per_ha) = match words[7..] {
    [] => (0, 0)
    ["owed", days] => (parse_owed(days), 0)
    ["owed", days, "grazed", kg] => (parse_owed(days), parse_grazed(kg))
    else => fail mistake(pasture_form)
  }

  if opening_owed_days == 0 and opening_grazed_kg_per_ha > 0 {
    fail mistake("a pasture that's owed no rest has no grazing to carry over")
  }

  Pasture {
    name,
    hectares,
    opening_kg_per_ha,
    rest_days,
    opening_owed_days,
    opening_grazed_kg_per_ha,
  }
}

fn find_pasture(book: Book, name: Str) -> Size {
  book.pastures.find_where(pasture => pasture.name == name)
    else fail mistake("no pasture named {name} is listed above this line")
}

fn parse_gate(book: Book, a: Str, b: Str) -> Gate {
  if a == b { fail mistake("a gate has to be between two pastures") }
  Gate { a: find_pasture(book, a), b: find_pasture(book, b) }
}

fn parse_preference(book: Book, line: Size, names: [Str]) -> Preference {
  var pastures = List<Size>()
  for name in names {
    pasture = find_pasture(book, name)
    if pastures.has(pasture) { fail mistake("{name} is preferred twice") }
    pastures.push(pasture)
  }

  Preference { line, pastures }
}

fn parse_action(book: Book, words: [Str]) -> Action {
  match words {
    ["move", herd, "to", pasture] => :move(herd, find_pasture(book, pasture))
    ["split", new_herd, "from", herd, ..] => :split(herd, new_herd, parse_heads(words[4..]))
    ["mix", herd, "into", host] => :mix(herd, host)
    ["open", a, b] => :open(parse_gate(book, a, b))
    ["close", a, b] => :close(parse_gate(book, a, b))
    ["born", herd, ..] => :born(herd, parse_calves(words[2..]))
    ["bought", new_herd, "in", pasture, ..] =>
      :bought_in(new_herd, find_pasture(book, pasture), parse_heads(words[4..]))
    ["bought", herd, ..] => :bought(herd, parse_heads(words[2..]))
    ["sold", herd, ..] => :sold(herd, parse_heads(words[2..]))
    ["died", herd, ..] => :died(herd, parse_heads(words[2..]))
    ["reclass", herd, ..] => :reclass(herd, parse_class_change(words[2..]))
    else => fail mistake(
      "expected `move HERD to PASTURE`, `split NEW from HERD COUNTS`, `mix HERD into HERD`, "
        + "`open PASTURE PASTURE`, `close PASTURE PASTURE`, `born HERD COUNT calves`, "
        + "`bought HERD COUNTS`, `bought NEW in PASTURE COUNTS`, `sold HERD COUNTS`, "
        + "`died HERD COUNTS` or `reclass HERD COUNT CLASS as CLASS`"
    )
  }
}

// Returns the action's words, and the word for the date if they're followed by `entered DATE`.
fn cut_entered(words: [Str]) -> ([Str], Str?) {
  match words {
    // Both words are pastures, even if one is named entered.
    ["open" | "close", _, _] => (words, none)
    [.., "entered", date] => (words[..words.size - 2], date)
    else => (words, none)
  }
}

fn parse_entry(book: Book, line: Size, happened: Date, words: [Str]) -> Entry {
  if not book.season.first <= happened <= book.season.last {
    fail mistake("{happened} is outside the season")
  }

  (action_words, entered_word) = cut_entered(words)
  entered = if entered_word is some(word) { parse_date(word) } else { happened }
  if entered < happened {
    fail mistake("it can't have been entered before it happened")
  }

  Entry { line, happened, entered, action: parse_action(book, action_words) }
}

fn add_line(edit book: Book, line: Size, words: [Str]) {
  claim if (old book).is_within_season() { book.is_within_season() }
  claim if has_distinct_names(old book.pastures) { has_distinct_names(book.pastures) }
  claim if none_is_empty(old book.herds) { none_is_empty(book.herds) }

  match words {
    ["season", ..] => fail mistake("a book has only one season")
    ["pasture", ..] => {
      pasture = parse_pasture(words[1..])
      if book.pastures.any(other => other.name == pasture.name) {
        fail mistake("there's already a pasture named {pasture.name}")
      }

      book.pastures.push(pasture)
    }
    ["herd", name, "in", pasture, ..] => {
      if book.herds.has(name) { fail mistake("there's already a herd named {name}") }
      book.herds[name] = Herd {
        pasture: find_pasture(book, pasture),
        heads: parse_heads(words[4..]),
      }
    }
    ["herd", ..] => fail mistake("expected `herd NAME in PASTURE COUNTS`")
    ["prefer", herd, _, ..] => {
      if book.preferences.has(herd) { fail mistake("{herd} already has a `prefer` line") }
      book.preferences[herd] = parse_preference(book, line, words[2..])
    }
    ["prefer", ..] => fail mistake("expected `prefer HERD PASTURE`, and perhaps more pastures")
    else => {
      happened = Date.parse(words[0]) else fail mistake(
        "expected `pasture`, `herd`, `prefer` or a date such as 2026-09-01, but found {words[0]}"
      )
      book.entries.push(parse_entry(book, line, happened, words[1..]))
    }
  }
}
