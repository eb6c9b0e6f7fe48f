// The older ranch book, which is in Python. old_book.py answers the port by calling
// legacy/ranch_book.py.
import glue
import ./book { Hectares }
import ./rain

// The grass that stands in one pasture, as dry matter.
pub data Sward { hectares: Hectares, kg: Size }

// The water in the ranch's soil, which carries each rain over to the days after it.
pub foreign type Soil

pub port OldBook {
  Soil.at_season_start() -> Soil fails glue.LibraryError

  // Lets a day's rain fall, and returns the kilograms that each sward grows on that day.
  Soil.grow(edit self, day: rain.Day, swards: [Sward]) -> List<Size> fails glue.LibraryError
}
