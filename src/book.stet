// The foreman's book for one season. book_reader.stet reads one from its text.
import time { Date }
import ./cattle { ClassChange, Lot }
import ./gates { Gate }
import ./herds { Herd }

pub type Tenths = Decimal(1)

// The limit is far beyond any ranch. It catches slips of the pen, and keeps the sums in range.
pub type Hectares = Tenths where 0.1 <= it <= 1_000_000

pub data Pasture {
  name: Text,
  hectares: Hectares,
  opening_kg_per_ha: Size,
  rest_days: Size,                     // the rest that it needs after light grazing
  opening_owed_days: Size,             // the rest that it's still owed from last season
  opening_grazed_kg_per_ha: Size = 0,  // what was grazed then, since its last finished rest
} where rest_days >= 1 and not name.has(' ')

// Herds go by name, since they come and go. Pastures go by their position in the book.
pub type Action =
  | move(herd: Text, to: Size)
  | split(herd: Text, new_herd: Text, heads: Lot)
  | mix(herd: Text, into: Text)
  | open(Gate)
  | close(Gate)
  | born(herd: Text, calves: Size)
  | bought(herd: Text, heads: Lot)
  | bought_in(new_herd: Text, pasture: Size, heads: Lot)
  | sold(herd: Text, heads: Lot)
  | died(herd: Text, heads: Lot)
  | reclass(herd: Text, change: ClassChange)

pub data Entry { line: Size, happened: Date, entered: Date, action: Action }

pub data Season { first: Date, last: Date } where first <= last

// Where a herd goes if it can, first choice first.
pub data Preference { line: Size, pastures: List<Size> }

pub data Book {
  season: Season,
  pastures: List<Pasture> = [],
  herds: Map<Text, Herd> = Map(),              // as they are when the season opens
  entries: List<Entry> = [],                   // in the order of their lines
  preferences: Map<Text, Preference> = Map(),  // by the herd's name
}

pub spec fn Book.is_within_season(self) -> Bool {
  every entry in @entries { @season.first <= entry.happened <= @season.last }
}

pub spec fn has_distinct_names(pastures: [Pasture]) -> Bool {
  every a, pasture in pastures {
    every b in 0..a { pastures[b].name != pasture.name }
  }
}

pub data BookError { line: Size, message: Text }

BookError is Shown {
  fn text(self) -> Text { "line {@line}: {@message}" }
}
