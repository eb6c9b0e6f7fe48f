// The report's last section, "Check these lines".
import server/scenarios
import ./helpers { compare, light_shower, october, whole_report }

with scenarios

test "a late entry that overrules or repeats another is pointed out" {
  book_text = """
    season 2026-09-01 to 2026-09-30
    pasture Bajo 50 ha 1500 kg/ha rest 30
    pasture Casa 20 ha 1500 kg/ha rest 30
    pasture Monte 80 ha 1500 kg/ha rest 30
    herd Cria in Bajo 100 cows 4 bulls
    2026-09-10 move Cria to Monte
    2026-09-10 move Cria to Casa entered 2026-09-20
    2026-09-12 sold Cria 20 cows 1 bull
    2026-09-12 sold Cria 1 bulls 20 cows entered 2026-10-02
    2026-09-12 sold Cria 19 cows entered 2026-09-20
    2026-09-15 died Cria 1 cow
    2026-09-15 died Cria 1 cow entered 2026-09-15
    2026-09-16 died Cria 1 cow entered 2026-09-20
    """
  rain_text = "date,mm\n2026-09-30,0\n"
  lines = whole_report("check_a_move_and_a_sale.out", book_text, rain_text)
  expect lines.last_items(3) == [
    "Check these lines",
    "line 7: counted after the same day's move on line 6",
    "line 9: repeats line 8, and both are counted",
  ]
}

fn as_on_windows(text: Str) -> Text { "\u{feff}{text.lines().join("\r\n")}\r\n" }

test "both lines are named by their numbers in the file, counting blank lines and comments" {
  book_text = """
    # October
    season 2026-10-01 to 2026-10-05
    pasture Bajo 50 ha 1500 kg/ha rest 30
    pasture Cerro 30 ha 1500 kg/ha rest 30
    herd Cria in Bajo 40 cows

    2026-10-02 bought Lote in Cerro 10 steers  # at the fair
    2026-10-03 move Cria to Cerro

    # Written up later
    2026-10-02 bought Lote 10 steers entered 2026-10-04
    2026-10-03 move Cria to Cerro entered 2026-10-04

    2026-10-02 bought Lote 10 steer entered 2026-10-05
    """
  lines = whole_report(
    "check_across_blank_lines.out",
    as_on_windows(book_text),
    as_on_windows(light_shower),
  )
  expect lines.last_items(3) == [
    "line 11: repeats line 7, and both are counted",
    "line 12: counted after the same day's move on line 8",
    "line 14: repeats line 11, and both are counted",
  ]
}

type Verb = move | born | bought | sold | died | reclass | split
type OneOrTwo = Int where 1 <= it <= 2

// Something that happened. There are few of each part, so that two are often alike.
data Deed { day: OneOrTwo, verb: Verb, herd: OneOrTwo, calves: OneOrTwo, with_bull: Bool }

// A deed as the foreman wrote it, `delay` days later.
data Jotting { deed: Deed, delay: Delay, is_reworded: Bool }
type Delay = Int where 0 <= it <= 2
type Jottings = List<Jotting> where it.size <= 30

fn Jotting.words(self, line: Int) -> Text {
  herd = "H{@deed.herd}"
  calves = "{@deed.calves} {if @is_reworded { "calf" } else { "calves" }}"
  match @deed.verb {
    :move => "move {herd} to {if @is_reworded { "A" } else { "B" }}"
    :born => "born {herd} {calves}"
    :reclass => "reclass {herd} {calves} as {if @deed.with_bull { "bulls" } else { "steers" }}"
    :split => "split L{line} from {herd} {calves}"
    _ if not @deed.with_bull => "{@deed.verb.name} {herd} {calves}"
    _ if @is_reworded => "{@deed.verb.name} {herd} 1 bulls {calves}"
    else => "{@deed.verb.name} {herd} {calves} 1 bull"
  }
}

fn Deed.is_confused_with(self, other: Deed) -> Bool {
  match @verb {
    :move => (@day, @verb, @herd) == (other.day, other.verb, other.herd)
    :born => Deed { ..self, with_bull: other.with_bull } == other
    :split => false
    else => self == other
  }
}

test "a report ends with just the late lines that may overrule or double another" (
  jottings: Jottings,
) {
  var text = """
    season 2026-10-01 to 2026-10-03
    pasture A 10 ha 1500 kg/ha rest 30
    pasture B 10 ha 1500 kg/ha rest 30
    herd H1 in A 1 cow 99 bulls 99 calves
    herd H2 in B 1 cow 99 bulls 99 calves
    """
  var expected = ""
  for at, jotting in jottings {
    deed = jotting.deed
    text += "\n{october(deed.day)} {jotting.words(at + 6)} entered {october(deed.day + jotting.delay)}"
    above = jottings[..at].find_last_where(other => deed.is_confused_with(other.deed)) else continue
    if jotting.delay == 0 { continue }
    expected += if deed.verb == :move {
      "line {at + 6}: counted after the same day's move on line {above + 6}\n"
    } else {
      "line {at + 6}: repeats line {above + 6}, and both are counted\n"
    }
  }

  outcome = compare(text)
  expect outcome.exit_code == 0
  if expected.is_empty() {
    expect not outcome.stdout.contains("Check these lines")
  } else {
    expect outcome.stdout.ends_with("\n\nCheck these lines\n{expected}")
  }
}
