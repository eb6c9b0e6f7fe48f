// These tests run the real main on a simulated machine, with the real Python. This file tests the
// examples, the command line and Python's errors. The rest are in end_to_end/, by subject.
import server/scenarios { CommandResult, run_command, write_file }
import ./end_to_end/helpers { compare, refused, small_ranch, spring_book, spring_rain }
import ./old_book { Soil }

with scenarios

// Runs the command on a new machine, which has these two files as `book` and `rain`.
pub fn run_herds(arguments: Str, book_text: Str, rain_text: Str) -> CommandResult {
  var outcome = CommandResult {}
  scenarios.run(main, autostart: false, () => {
    write_file("book", book_text)
    write_file("rain", rain_text)
    outcome = run_command(arguments)
  })

  outcome
}

const spring_report: Str = embed "../example/spring.out"

test "the example season" {
  expect compare(spring_book, spring_rain) == CommandResult { stdout: spring_report }
}

const readme: Str = embed "../README.md"
const october_book: Str = embed "../example/october.book"
const october_rain: Str = embed "../example/october.csv"

test "README.md shows its example just as it runs" {
  unindented = readme.replace("\n    ", "\n")
  outcome = compare(october_book, october_rain)
  expect outcome.exit_code == 0
  for shown in [october_book, october_rain, outcome.stdout] {
    expect unindented.contains("\n\n{shown}\n")
  }
}

test "a missing file or a wrong command line is refused" {
  expect run_herds("book missing", small_ranch, "")
    == refused(2, "\"missing\": no such file or folder")
  expect run_herds("book", small_ranch, "").exit_code == 2
}

test "an error in Python ends the run, and nothing is printed" {
  OldBook.replay_season.answer_next(glue.LibraryError { message: "boom" })
  expect compare(small_ranch) == refused(4, "the old book failed: boom")

  Soil.grow.answer_next(glue.LibraryError { message: "no growth" })
  expect compare(small_ranch) == refused(4, "the old book failed: no growth")
}
