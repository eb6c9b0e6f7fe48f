// A small ranch, which the tests of both books replay.
import ./book { Book }
import ./book_reader
import ./rain

// The book and its days, from October 1 to `last_day`. The entries begin at its fifth line. The 30
// cows want 300 kg a day, and no rain falls, but the soil stays wet enough to grow 20 kg a hectare
// on each of the first three days.
pub fn dry_october(last_day: Int, entries: [Text]) -> (Book, List<rain.Day>) {
  opening = """
    season 2026-10-01 to 2026-10-{last_day.zero_pad(2)}
    pasture A 10 ha 1500 kg/ha rest 30
    pasture B 10 ha 1500 kg/ha rest 30
    herd Cria in A 30 cows
    """
  season_book = book_reader.parse("{opening}\n{entries.join("\n")}")
  (season_book, rain.parse("date,mm", season_book.season).days)
}
