// Replays a season with the new accounts, and the old book's growth.
import ./book { Book, BookError }
import ./herds { same_cattle }
import ./old_book { Soil, Sward }
import ./rain
import ./ranch { Ranch }

// `days` is every day of the season, in order. Each entry counts on the day that it happened, and
// those of one day count in the order of their lines.
pub fn replay(book: Book, days: [rain.Day]) -> Ranch {
  claim if succeeds { same_cattle(result.herds.by_name, book.herds) }

  entries_by_date = book.entries.group_by(entry => entry.happened)
  var ranch = Ranch.opening(book), soil = Soil.at_season_start()
  for day in days {
    for entry in entries_by_date.get(day.date) else [] {
      ranch.apply(entry.action) catch e { fail BookError { line: entry.line, message: "{e}" } }
    }

    ranch.end_day(soil.grow(day, swards(ranch)))
  }

  ranch
}

fn swards(ranch: Ranch) -> List<Sward> {
  List.filled_by(ranch.pastures.size, at => Sward {
    hectares: ranch.pastures[at].hectares,
    kg: ranch.accounts[at].grass_kg,
  })
}
