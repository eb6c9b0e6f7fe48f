// herds BOOK RAIN
//
// Replays a season in the old Python ranch book and in the new accounts, and prints both.
import cli
import glue
import io
import system
import ./book
import ./book_reader
import ./old_book { OldBook }
import ./rain
import ./replay
import ./report { Comparison }

// Replays a grazing season in the old ranch book and in the new accounts, and compares their
// grass, rest and next moves.
data Options {
  book: cli.File,  // the season's pastures, herds and entries
  rain: cli.File,  // a CSV file with the columns date and mm
}

Options is cli.Cli { book as "BOOK", rain as "RAIN" }

table Trouble   | exit_code: u8 {
  bad_input     | 1
  unreadable    | 2
  output_lost   | 3
  python_failed | 4
}

data Failure { trouble: Trouble, message: Text }

fn read_file(file: cli.File) -> Text {
  io.read_text(file.path()) catch e { fail Failure { trouble: :unreadable, message: "{e}" } }
}

fn bad_input(file: cli.File, reason: Str) -> Failure {
  Failure { trouble: :bad_input, message: "{file}: {reason}" }
}

fn python_failed(error: glue.LibraryError) -> Failure {
  Failure { trouble: :python_failed, message: "the old book failed: {error.message}" }
}

// Nothing is replayed or reported unless the rain that was read covers the book's season.
fn run(options: Options) {
  claim before replay.replay(season_book, _) {
    last rain.parse_readings returned readings and rain.covers(readings, season_book.season)
  }

  claim before io.with_stdout(_) { replay.replay returned _ }
  claim never uses Stdout except [io.with_stdout]

  book_text = read_file(options.book)
  rain_text = read_file(options.rain)
  season_book = book_reader.parse(book_text) catch e { fail bad_input(options.book, "{e}") }
  rainfall = rain.parse(rain_text, season_book.season) catch e {
    fail bad_input(options.rain, "{e}")
  }

  ranch = replay.replay(season_book, rainfall.days) catch e {
    fail match e {
      book.BookError(mistake) => bad_input(options.book, "{mistake}")
      glue.LibraryError(error) => python_failed(error)
    }
  }

  old_accounts = OldBook.replay_season(season_book, rainfall.days) catch e { fail python_failed(e) }

  comparison = Comparison(season_book, rainfall, old_accounts, ranch)
  io.with_stdout(add => add("{comparison}")) catch e {
    fail Failure { trouble: :output_lost, message: "the output is incomplete: {e}" }
  }
}

fn main() -> u8 {
  options = cli.read<Options>("herds") catch e { return cli.report(e) }
  run(options) catch failure {
    return io.report(failure.trouble.exit_code, "herds: {system.unquoted_line(failure.message)}")
  }

  0
}
