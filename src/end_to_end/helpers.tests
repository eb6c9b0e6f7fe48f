// What the tests of the whole command share. Each other file in this folder is about one subject.
import server/scenarios { CommandResult }
import ../main { run_herds }

pub const spring_book: Str = embed "../../example/spring.book"
pub const spring_rain: Str = embed "../../example/rain.csv"

pub const small_ranch = """
  season 2026-10-01 to 2026-10-20
  pasture A 10 ha 1500 kg/ha rest 30
  pasture B 10 ha 1500 kg/ha rest 30
  pasture C 10 ha 500 kg/ha rest 30 owed 21
  herd Cria in A 30 cows
  """

const no_rain = "date,mm\n"
pub const one_shower = "date,mm\n2026-10-03,20\n"
pub const light_shower = "date,mm\n2026-10-02,12\n"

pub fn october(day: Int) -> Text { "2026-10-{day.zero_pad(2)}" }

pub fn compare(book_text: Str, rain_text: Str = no_rain) -> CommandResult {
  run_herds("book rain", book_text, rain_text)
}

// A report's lines, with each run of spaces made one, so that tests needn't count columns.
fn squeezed(report: Str) -> List<Text> { report.lines().map(line => line.words().list().join(" ")) }

pub fn report_lines(book_text: Str) -> List<Text> { squeezed(compare(book_text).stdout) }

const reports = embed "reports/"

// Expects a run that prints just the file of this name in reports/, byte for byte. Returns its
// lines, so that the test can point out those that it's about.
pub fn whole_report(name: Str, book_text: Str, rain_text: Str = no_rain) -> List<Text> {
  (_, expected) = reports.first_where(file => file.0 == name) else panic("reports/ has that file")
  outcome = compare(book_text, rain_text)
  expect outcome == CommandResult { stdout: expected.utf8() else panic("a report is text") }
  squeezed(outcome.stdout)
}

// The rows of the table whose title begins so, without its headings.
pub fn rows_under(title: Str, lines: [Text]) -> List<Text> {
  for section in lines.split_where(line => line.is_empty()) {
    if section[0].starts_with(title) { return copy section[2..] }
  }

  panic("the report has that table")
}

// How a run ends if it prints only this message.
pub fn refused(exit_code: u8, message: Str) -> CommandResult {
  CommandResult { exit_code, stderr: "herds: {message}\n" }
}

pub fn no_reading(first: Str, last: Str) -> CommandResult {
  remedy = "check the season's dates, or list dry days with 0"
  refused(1, "rain: no reading from {first} to {last}; {remedy}")
}
