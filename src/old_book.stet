// The older ranch book, which is in Python. old_book.py answers the port by calling
// legacy/ranch_book.py.
import glue
import ./accounts { Account }
import ./advice { Advice }
import ./book { Book, Hectares }
import ./cattle { Class }
import ./herds { Herd }
import ./rain

// The grass that stands in one pasture, as dry matter.
pub data Sward { hectares: Hectares, kg: Size }

// The water in the ranch's soil, which carries each rain over to the days after it.
pub foreign type Soil

pub data OldHerd { herd: Herd, advice: Advice }

// How the old book stands at the end of a season.
pub data OldAccounts {
  accounts: List<Account>,  // one for each pasture
  herds: Map<Text, OldHerd>,
  skipped_lines: List<Size>,  // entries that made no sense to it on the day they were entered
}

pub fn OldAccounts.head_count(self, class: Class) -> Size {
  @herds.values().sum(kept => kept.herd.heads.of(class))
}

pub port OldBook {
  // `days` is every day of the season, in order.
  replay_season(book: Book, days: [rain.Day]) -> OldAccounts fails glue.LibraryError

  Soil.at_season_start() -> Soil fails glue.LibraryError

  // Lets a day's rain fall, and returns the kilograms that each sward grows on that day.
  Soil.grow(edit self, day: rain.Day, swards: [Sward]) -> List<Size> fails glue.LibraryError
}
