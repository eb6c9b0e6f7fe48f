// Sets the old book's accounts beside the new ones, as text.
import time { Date }
import unicode { Align, format_table }
import ./accounts { Account, per_ha }
import ./advice { Advice, is_rested }
import ./book { Book, Entry, Pasture, has_distinct_names }
import ./cattle { Class, Heads }
import ./lines_to_check { LineToCheck }
import ./old_book { OldAccounts }
import ./rain { Rainfall }
import ./ranch { Ranch }
import ./stock { changes_stock, is_balanced }
import ./written { is_free_ground, is_replayed }

// Both books, at the end of the season's last day.
pub type Comparison { book: Book, rainfall: Rainfall, old_book: OldAccounts, ranch: Ranch }
  claim rain.is_every_day(@rainfall.days, @book.season)
  claim is_replayed(@ranch, @book, @rainfall.days)
  claim has_distinct_names(@book.pastures) and is_balanced(@book, @ranch.herds.by_name)

pub fn Comparison.new(
  take book: Book,
  take rainfall: Rainfall,
  take old_book: OldAccounts,
  take ranch: Ranch,
) -> Comparison {
  proved require rain.is_every_day(rainfall.days, book.season)
  proved require is_replayed(ranch, book, rainfall.days)
  proved require has_distinct_names(book.pastures) and is_balanced(book, ranch.herds.by_name)

  Comparison { book, rainfall, old_book, ranch }
}

Comparison is Shown {
  fn text(self) -> Text {
    var sections: List<Text> = [@heading()]
    if @book.entries.any(entry => changes_stock(entry.action)) { sections.push(@stock_table()) }
    sections += [@grass(), @rest(), @next_moves(), @missed()]
    if @lines_to_check() is some(section) { sections.push(section) }
    sections.join("\n")
  }
}

fn days_text(days: Int) -> Text { days.with_noun("day", "days") }

fn Comparison.name_of(self, pasture: Size) -> Str { @book.pastures[pasture].name }

// The day that "now" means in the rest of the report, and how far the rain's record goes.
fn Comparison.as_of(self) -> Text {
  reading: Text = if @rainfall.last_reading is some(date) {
    "last rain reading {date}"
  } else {
    "no rain reading"
  }

  var line = "As of the end of {@book.season.last}; {reading}"
  if @rainfall.readings_outside > 0 { line += "; {@rainfall.readings_outside} outside the season" }
  line
}

fn Comparison.heading(self) -> Text {
  var cattle = Heads {}
  for _, herd in @ranch.herds.by_name { cattle = cattle.plus(herd.heads) }
  rain_mm = book.Tenths.units(@rainfall.days.sum(day => day.mm.units))

  "Season {@book.season.first} to {@book.season.last}, with {rain_mm} mm of rain\n{@as_of()}\n"
    + if cattle.is_empty() { "No cattle\n" } else { "Cattle: {cattle}\n" }
}

data StockColumn { heading: Text, by_class: List<Size> }

fn Comparison.stock_columns(self) -> List<StockColumn> {
  stocks = Class.all.map(class => stock.tally(@book, @ranch.herds.by_name, class))
  [
    StockColumn { heading: "Opening", by_class: stocks.map(it => it.opening) },
    StockColumn { heading: "Born", by_class: stocks.map(it => it.born) },
    StockColumn { heading: "Bought", by_class: stocks.map(it => it.bought) },
    StockColumn { heading: "Sold", by_class: stocks.map(it => it.sold) },
    StockColumn { heading: "Died", by_class: stocks.map(it => it.died) },
    StockColumn { heading: "Class in", by_class: stocks.map(it => it.class_in) },
    StockColumn { heading: "Class out", by_class: stocks.map(it => it.class_out) },
    StockColumn { heading: "Closing", by_class: stocks.map(it => it.closing) },
    StockColumn { heading: "Old book", by_class: Class.all.map(it => @old_book.head_count(it)) },
  ]
}

fn Comparison.stock_table(self) -> Text {
  columns = @stock_columns()
  var rows: List<List<Text>> = [["Class"] + columns.map(column => column.heading)]
  for at, class in Class.all {
    if columns.any(column => column.by_class[at] > 0) {
      rows.push([class.name] + columns.map(column => "{column.by_class[at]}"))
    }
  }

  rows.push(["total"] + columns.map(column => "{column.by_class.sum()}"))
  "Stock, in head\n" + format_table(rows, [Align.left] + columns.map(_ => Align.right))
}

fn Comparison.grass(self) -> Text {
  var rows: List<List<Text>> = [["Pasture", "Old", "New", "Difference"]]
  for at, pasture in @book.pastures {
    old_kg = per_ha(pasture.hectares, @old_book.accounts[at].grass_kg)
    new_kg = per_ha(pasture.hectares, @ranch.accounts[at].grass_kg)
    sign = if new_kg > old_kg { "+" } else { "" }
    rows.push([pasture.name, "{old_kg}", "{new_kg}", "{sign}{new_kg - old_kg}"])
  }

  "Grass, in kg of dry matter a hectare\n" + format_table(rows, [:left, :right, :right, :right])
}

fn rest_cells(pasture: Pasture, account: Account) -> List<Text> {
  grazing = if account.grazed_kg == 0 { "-" } else { account.grazing(pasture).name }
  kg_per_ha = per_ha(pasture.hectares, account.grazed_kg)
  [grazing, "{kg_per_ha}", "{account.rested_days}", "{account.owed_days}"]
}

// The first day on which cattle may go in, if the pasture is left alone till then.
fn ready_on(last_day: Date, account: Account) -> Text {
  if account.owed_days == 0 { return "now" }
  if last_day.plus_days(account.owed_days + 1) is some(date) { "{date}" } else { "after 9999" }
}

fn Comparison.old_readiness(self, at: Size) -> Text {
  if @old_book.herds.any((_, each) => each.herd.pasture == at) { return "in use" }
  ready_on(@book.season.last, @old_book.accounts[at])
}

fn Comparison.new_readiness(self, at: Size) -> Text {
  if @ranch.herds.by_name.any((_, herd) => herd.pasture == at) { return "in use" }
  if @ranch.reached_today[at] { return "in use, through a gate" }

  account = @ranch.accounts[at]
  ready = ready_on(@book.season.last, account)
  if advice.owed_rest_near(@ranch, at) is some(other)
      and @ranch.accounts[other].owed_days > account.owed_days {
    return "{ready}, but open to {@name_of(other)}"
  }

  ready
}

fn Comparison.rest(self) -> Text {
  var rows: List<List<Text>> = [["Pasture", "Book", "Grazed", "kg/ha", "Rested", "Owed", "Ready"]]
  for at, pasture in @book.pastures {
    rows.push(
      [pasture.name, "old"] + rest_cells(pasture, @old_book.accounts[at]) + [@old_readiness(at)]
    )
    rows.push(["", "new"] + rest_cells(pasture, @ranch.accounts[at]) + [@new_readiness(at)])
  }

  "Rest, in days\n" + format_table(rows, [:left, :left, :left, :right, :right, :right])
}

// If the text is a "move to", the one pasture that it names is owed no rest, and nor is any that's
// open to it. That's so by the new accounts, and also by the book's own lines.
spec fn Comparison.is_safe_to_follow(self, text: Str) -> Bool {
  not text.starts_with("move to ")
    or ((any pasture in @book.pastures { text == "move to {pasture.name}" })
      and every at, pasture in @book.pastures {
        if text == "move to {pasture.name}" {
          is_rested(@ranch, at) and is_free_ground(@book, @rainfall.days, at)
        }
      })
}

fn Comparison.advice_text(self, given: Advice) -> Text {
  claim @is_safe_to_follow(result)
  claim if given is :move(to) and is_rested(@ranch, to) { result == "move to {@name_of(to)}" }

  match given {
    :stay => "stay"
    :move(to) => @move_text(to)
    :nowhere_to_go => "should move, but has nowhere to go"
  }
}

// The old book can name a pasture that's owed rest, and that mustn't read as a recommendation.
fn Comparison.move_text(self, to: Size) -> Text {
  claim @is_safe_to_follow(result)
  claim if is_rested(@ranch, to) { result == "move to {@name_of(to)}" }

  name = @name_of(to)
  tired = advice.owed_rest_near(@ranch, to) else return "move to {name}"
  owed_days = @ranch.accounts[to].owed_days
  if owed_days > 0 {
    return "{name}? NO: it's owed {days_text(owed_days)} of rest"
  }

  "{name}? NO: it's open to {@name_of(tired)}, which is owed rest"
}

fn Comparison.next_moves(self) -> Text {
  claim before format_table(rows, _) {
    rows.first() is some(heading) and heading.get(4) == "Next move" and every row in rows {
      if row.get(4) is some(next_move) { @is_safe_to_follow(next_move) }
    }
  }

  recommended = advice.recommend(@ranch, @book.preferences)
  var names = Set.of(@ranch.herds.by_name.keys())
  names.extend(@old_book.herds.keys())

  var rows: List<List<Text>> = [["Herd", "Book", "In", "Cattle", "Next move"]]
  for name in names.keys().sorted() {
    rows.push(
      if @old_book.herds.get(name) is some(kept) {
        [name, "old", @name_of(kept.herd.pasture), "{kept.herd.heads}", @advice_text(kept.advice)]
      } else {
        [name, "old", "-", "no such herd"]
      }
    )

    rows.push(
      if @ranch.herds.by_name.get(name) is some(herd) {
        given = recommended.get(name) else panic("every herd gets advice")
        ["", "new", @name_of(herd.pasture), "{herd.heads}", @advice_text(given)]
      } else {
        ["", "new", "-", "no such herd"]
      }
    )
  }

  "Next moves (follow the new book)\n" + format_table(rows, [])
}

// What the old book made of an entry, if that isn't what happened.
fn Comparison.misreading(self, entry: Entry) -> Text? {
  if entry.action is :open(_) | :close(_) { return "it knows nothing of gates" }
  if entry.entered > @book.season.last { return "entered after the season" }
  if @old_book.skipped_lines.has(entry.line) { return "skipped: it didn't fit its herds" }
  if entry.entered == entry.happened { return none }
  "counted {days_text(time.days_between(entry.happened, entry.entered))} late"
}

fn Comparison.action_text(self, entry: Entry) -> Text {
  match entry.action {
    :move(herd, to) => "move {herd} to {@name_of(to)}"
    :split(herd, new_herd, _) => "split {new_herd} from {herd}"
    :mix(herd, into) => "mix {herd} into {into}"
    :open(gate) => "open {@name_of(gate.a)} {@name_of(gate.b)}"
    :close(gate) => "close {@name_of(gate.a)} {@name_of(gate.b)}"
    :born(herd, _) => "born {herd}"
    :bought(herd, _) | :bought_in(herd, _, _) => "bought {herd}"
    :sold(herd, _) => "sold {herd}"
    :died(herd, _) => "died {herd}"
    :reclass(herd, _) => "reclass {herd}"
  }
}

fn Comparison.missed(self) -> Text {
  var rows = List<List<Text>>()
  for entry in @book.entries {
    reason = @misreading(entry) else continue
    rows.push(["line {entry.line}", "{entry.happened}", @action_text(entry), reason])
  }

  if rows.is_empty() { return "The old book missed nothing.\n" }
  "What the old book missed\n" + format_table(rows, [])
}

fn line_to_check_text(found: LineToCheck) -> Text {
  LineToCheck { line, line_above, reason } = found
  match reason {
    :second_move => "line {line}: counted after the same day's move on line {line_above}\n"
    :repeat => "line {line}: repeats line {line_above}, and both are counted\n"
  }
}

fn Comparison.lines_to_check(self) -> Text? {
  found = lines_to_check.find(@book.entries)
  if found.is_empty() { return none }

  var section = "Check these lines\n"
  for line in found { section += line_to_check_text(line) }
  section
}
