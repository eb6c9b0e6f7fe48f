// Opening a book from the last report, with `owed` and `grazed`.
import server/scenarios
import ./helpers { compare, october, refused, report_lines, rows_under, whole_report }

with scenarios

test "a new book remembers the grazing that it's opened with" {
  book_text = """
    season 2026-10-01 to 2026-11-30
    pasture Bajo 100 ha 2136 kg/ha rest 30 owed 45 grazed 500
    pasture Casa 100 ha 2613 kg/ha rest 30
    herd Cria in Bajo 250 cows
    2026-10-12 move Cria to Casa
    """
  rain_text = "date,mm\n2026-10-01,40\n2026-10-20,50\n2026-11-10,40\n"
  lines = whole_report("carried_grazing_adds_up.out", book_text, rain_text)

  // Eleven days add 275 kg/ha to Bajo's 500. By themselves they would be light grazing.
  expect rows_under("Rest", lines)[..2]
    == ["Bajo old hard 775 49 11 2026-12-12", "new hard 775 49 11 2026-12-12"]
}

test "grazing that's carried over makes a move due, until a rest clears it" {
  book_text = """
    season 2026-10-01 to 2026-10-02
    pasture Bajo 100 ha 1925 kg/ha rest 30 owed 60 grazed 750
    pasture Casa 100 ha 1719 kg/ha rest 30 owed 2 grazed 900
    pasture Cerro 42.5 ha 1500 kg/ha rest 30 owed 10 grazed 601
    pasture Monte 20 ha 1500 kg/ha rest 30 owed 0 grazed 0
    herd Cria in Bajo 250 cows
    """
  lines = whole_report("carried_grazing_makes_a_move_due.out", book_text)
  expect lines.has("Bajo old hard 800 0 60 in use")
  expect lines.has("Casa old - 0 2 0 now")
  expect lines.has("new Bajo 250 cows move to Casa")
}

test "a book can close with more rest owed than the next may open with" {
  book_text = """
    season 2026-10-01 to 2026-10-03
    pasture Bajo 10 ha 1500 kg/ha rest 1000 owed 1000 grazed 570
    pasture Corral 0.3 ha 1500 kg/ha rest 30 owed 10 grazed 299
    herd Cria in Bajo 10 cows
    """
  lines = whole_report(
    "carried_grazing_at_the_limits.out",
    book_text,
    "by,mm,date\nAna,9,2026-10-04\nAna,2.5,2026-10-03\n,,\n\nJuan,4,2026-10-01\nJuan,30,2026-09-30\n",
  )
  expect lines.has("new hard 600 0 2000 in use")
  expect lines.has("new moderate 300 3 7 2026-10-11")  // On so little ground, 299 is rounded up.

  next_book = """
    season 2026-10-04 to 2026-10-05
    pasture Bajo 10 ha 1500 kg/ha rest 1000 owed 1001 grazed 600
    """
  expect compare(next_book) == refused(
    1,
    "book: line 2: the rest owed has to be a whole number from 0 to 1000, but is 1001",
  )
}

// A cow's 10 kg is a whole number of kg a hectare in each, so the report rounds nothing away.
const paddocks: List<(Text, Text)> = [("A", "0.5"), ("B", "2.5"), ("C", "10")]

type Paddock = Int where 0 <= it <= 2
type Cows = Int where 1 <= it <= 60
type Nights = List<Paddock> where 1 <= it.size <= 8  // where the herd ends each day

// Replays the nights from `first_day` on. Returns the words of the rest table from Grazed on, in
// the old book's row and then the new one's, for each paddock.
fn rest_rows(
  first_day: Int,
  carried: [Text],
  cows: Cows,
  start: Paddock,
  nights: [Paddock],
) -> List<List<Text>> {
  var text = "season {october(first_day)} to {october(first_day + nights.size - 1)}\n"
  for at, (name, area) in paddocks {
    text += "pasture {name} {area} ha 1500 kg/ha rest 3 {carried[at]}\n"
  }

  text += "herd Cria in {paddocks[start].0} {cows} cows\n"
  for at, night in nights {
    text += "{october(first_day + at)} move Cria to {paddocks[night].0}\n"
  }

  lines = report_lines(text)
  title = lines.find("Rest, in days") else panic("the book was refused")
  lines[title + 2..title + 8].map(line => {
    words = line.words().map(word => "{word}")
    copy words[if words[0] == "new" { 1 } else { 2 }..]
  })
}

test "a book that's opened from the last report ends as one long book would" (
  cows: Cows,
  earlier: Nights,
  later: Nights,
) {
  whole = rest_rows(1, ["", "", ""], cows, 0, earlier + later)
  first = rest_rows(1, ["", "", ""], cows, 0, earlier)
  carried = [first[1], first[3], first[5]].map(row => "owed {row[3]} grazed {row[1]}")
  second = rest_rows(1 + earlier.size, carried, cows, earlier[earlier.size - 1], later)

  // Only Rested starts again.
  for at, row in second {
    expect row[..2] == whole[at][..2] and row[3..] == whole[at][3..]
  }
}
