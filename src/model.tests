// Replays generated seasons, and compares the result with a slow model that's written from the
// rules in README.md and NOTES.md. It calls none of the program's rules but Python's growth.
import time
import ./accounts { Account }
import ./advice { Advice }
import ./book { Book }
import ./book_reader
import ./cattle { Class }
import ./old_book { OldAccounts, OldBook, Soil, Sward }
import ./rain { Rainfall }
import ./ranch { Ranch }
import ./replay
import ./report { Comparison }

table Field | hectares: Int | kg_per_ha: Int | rest: Int | owed: Int | grazed: Int {
  alto      | 2             | 1500           | 3         | 0         | 0
  bajo      | 5             | 900            | 2         | 6         | 0
  cerro     | 1             | 0              | 1         | 0         | 0
  delta     | 9             | 2500           | 4         | 2         | 580
  estero    | 4             | 1700           | 2         | 0         | 0
  fondo     | 3             | 1200           | 7         | 9         | 290
}

type Name = red | black | white
type Few = Int where 0 <= it <= 6

type Event =
  | move(Name, Field)
  | split(Name, Name, Few, Few)
  | mix(Name, Name)
  | swing(Field, Field)
  | stock(Name, StockEvent)
  | prefer(Name, [Field; 3])

type Loss = sold | died

table Kind | eats_kg: Int {
  cows     | 10
  bulls    | 12
  steers   | 9
  heifers  | 7
  calves   | 4
}

table Change | was: Kind | becomes: Kind {
  to_heifers | :calves   | :heifers
  to_steers  | :calves   | :steers
  to_bulls   | :calves   | :bulls
  to_cows    | :heifers  | :cows
  castrated  | :bulls    | :steers
}

// A purchase has one kind of cattle or two. With a field, it starts a herd.
type StockEvent =
  | calve(Few)
  | buy(Field?, Kind, Few, Kind, Few)
  | lose(Loss, sixths: Few)
  | reclass(Change, sixths: Few)

// An event happens `wait` days after the one before it, and is entered `delay` days after that.
data Step { wait: Few, delay: Few, event: Event }
type Steps = List<Step> where it.size <= 24

// The model follows each animal by itself.
data Animal { class: Text, eats_kg: Int, herd: Name, field: Field }

data Model {
  animals: List<Animal>,
  gates: List<(Field, Field)> = [],
  ledger: List<(Text, Text)> = [],  // a column and a class, each time an animal comes or goes
  preferred: Map<Name, List<Field>> = Map(),
}

fn Model.opening() -> Model {
  Model {
    animals: List.filled(12, Animal { class: "cows", eats_kg: 10, herd: :red, field: :alto })
      + List.filled(8, Animal { class: "calves", eats_kg: 4, herd: :red, field: :alto })
      + List.filled(5, Animal { class: "cows", eats_kg: 10, herd: :black, field: :cerro }),
  }
}

fn Model.count(self, herd: Name, class: Str) -> Int {
  @animals.count(animal => animal.herd == herd and animal.class == class)
}

fn Model.field_of(self, herd: Name) -> Field? {
  @animals.first_where(animal => animal.herd == herd)?.field
}

// Returns the event as it's written in a book, or none if it can't happen or is no entry.
fn Model.apply(edit self, event: Event) -> Text? {
  match event {
    :move(herd, to) => {
      _ = try @field_of(herd)
      for edit animal in @animals {
        if animal.herd == herd { animal.field = to }
      }

      "move {herd.name} to {to.name}"
    }
    :split(herd, new_herd, cows, calves) => {
      size = @animals.count(animal => animal.herd == herd)
      if @field_of(new_herd) is not none or not 0 < cows + calves < size { return none }
      if cows > @count(herd, "cows") or calves > @count(herd, "calves") { return none }

      var line = "split {new_herd.name} from {herd.name}"
      for (class, count) in [("cows", cows), ("calves", calves)] {
        if count > 0 { line += " {count} {class}" }
        for _ in 0..count {
          at = @animals.find_where(it => it.herd == herd and it.class == class)
            else panic("counted")
          @animals[at].herd = new_herd
        }
      }

      line
    }
    :mix(herd, into) => {
      _ = try @field_of(herd)
      field = try @field_of(into)
      if herd == into { return none }
      for edit animal in @animals {
        if animal.herd == herd { animal = Animal { ..animal, herd: into, field } }
      }

      "mix {herd.name} into {into.name}"
    }
    :swing(a, b) => {
      if a == b { return none }
      was_open = @gates.has((a, b))
      @gates.retain(gate => gate != (a, b) and gate != (b, a))
      if not was_open { @gates.extend([(a, b), (b, a)]) }
      "{if was_open { "close" } else { "open" }} {a.name} {b.name}"
    }
    :stock(herd, change) => @change_stock(herd, change)
    :prefer(herd, fields) => {
      _ = try @field_of(herd)
      for field in fields { @preferred.get_or_insert(herd, []).push_unique(field) }
      none
    }
  }
}

fn counts_text(animals: [Animal]) -> Text {
  animals.group_by(animal => animal.class).map((class, all) => "{all.size} {class}").join(" ")
}

fn lot(count: Int, kind: Kind, herd: Name, field: Field) -> List<Animal> {
  List.filled(count, Animal { class: kind.name, eats_kg: kind.eats_kg, herd, field })
}

fn Model.arrive(edit self, column: Str, arrivals: [Animal]) {
  for animal in arrivals {
    @animals.push(animal)
    @ledger.push((column, animal.class))
  }
}

fn Model.leave(edit self, column: Str, gone: [Animal]) {
  for animal in gone {
    _ = @animals.remove(@animals.find(animal) else panic("it's on the ranch"))
    @ledger.push((column, animal.class))
  }
}

fn Model.change_stock(edit self, herd: Name, change: StockEvent) -> Text? {
  members = @animals.filter(animal => animal.herd == herd)
  match change {
    :calve(count) => {
      mother = try members.first_where(it => it.class == "cows" or it.class == "heifers")
      if count == 0 { return none }
      @arrive("born", lot(count, :calves, herd, mother.field))
      "born {herd.name} {count} calves"
    }
    :buy(start_in, kind, count, other_kind, other_count) => {
      if (start_in is none) == members.is_empty() or count + other_count == 0 { return none }
      field = start_in else members[0].field
      arrivals = lot(count, kind, herd, field) + lot(other_count, other_kind, herd, field)
      @arrive("bought", arrivals)
      place = if start_in is none { "" } else { " in {field.name}" }
      "bought {herd.name}{place} {counts_text(arrivals)}"
    }
    :lose(loss, sixths) => {
      gone = members.last_items((members.size * sixths).ceil_div(6))
      if gone.is_empty() { return none }
      @leave(loss.name, gone)
      "{loss.name} {herd.name} {counts_text(gone)}"
    }
    :reclass(way, sixths) => {
      animal = try members.first_where(it => it.class == way.was.name)
      count = (@count(herd, way.was.name) * sixths).ceil_div(6)
      if count == 0 { return none }
      @leave("out", List.filled(count, animal))
      @arrive("in", lot(count, way.becomes, herd, animal.field))
      "reclass {herd.name} {count} {way.was.name} as {way.becomes.name}"
    }
  }
}

fn Model.walk_from(self, start: Field) -> List<Field> {
  var seen: List<Field> = [start]
  for _ in Field.all {
    for (a, b) in @gates {
      if seen.has(a) { seen.push_unique(b) }
    }
  }

  seen.sorted_by(field => Int(field))
}

// What the cattle that can reach this field want in a day.
fn Model.wanted_kg(self, field: Field) -> Int {
  joined = @walk_from(field)
  @animals.filter(animal => joined.has(animal.field)).sum(animal => animal.eats_kg)
}

// The field's part of that, rounded down, and 1 more if it's among those that lost most by it.
fn Model.share_kg(self, field: Field, grass_kg: [Size]) -> Int {
  joined = @walk_from(field)
  wanted = @wanted_kg(field)
  is_bare = joined.all(it => grass_kg[Int(it)] == 0)
  weights = Field.all.map(it => if is_bare { it.hectares } else { grass_kg[Int(it)] })
  whole = joined.sum(it => weights[Int(it)])
  left_over = wanted - joined.sum(it => wanted * weights[Int(it)] / whole)
  by_loss = joined.sorted_by(it => -(wanted * weights[Int(it)] % whole))
  wanted * weights[Int(field)] / whole + if by_loss[..left_over].has(field) { 1 } else { 0 }
}

fn model_day(edit accounts: List<Account>, model: Model, reached: [Field], grown_kg: [Size]) {
  for at, kg in grown_kg { accounts[at].grass_kg += kg }
  grass_kg = accounts.map(account => account.grass_kg)
  for field in Field.all {
    edit account = accounts[Int(field)]
    account.rested_days = if reached.has(field) { 0 } else { account.rested_days + 1 }
    if model.wanted_kg(field) > 0 {
      share_kg = model.share_kg(field, grass_kg)
      account.grass_kg = max(0, account.grass_kg - share_kg)
      account.grazed_kg += share_kg
      halves = 2 + min(2, account.grazed_kg / (300 * field.hectares))
      account.owed_days = max(account.owed_days, (field.rest * halves + 1) / 2)
    } else if not reached.has(field) {
      account.owed_days = max(0, account.owed_days - 1)
      if account.owed_days == 0 { account.grazed_kg = 0 }
    }
  }
}

// The feed in this field and in those that are open to it.
fn Model.feed_kg(self, field: Field, accounts: [Account]) -> Int {
  @walk_from(field).sum(it => max(0, accounts[Int(it)].grass_kg - 800 * it.hectares))
}

fn Model.eats_kg(self, herd: Name) -> Int {
  @animals.filter(animal => animal.herd == herd).sum(animal => animal.eats_kg)
}

fn Model.next_moves(self, accounts: [Account]) -> Map<Text, Advice> {
  var moves = Map<Text, Advice>(), taken = List<Field>()
  for herd in [Name.black, :red, :white].sorted_by(it => -@eats_kg(it)) {
    here = @field_of(herd) else continue
    is_grazed_hard = @walk_from(here).any(it => accounts[Int(it)].grazed_kg >= 600 * it.hectares)
    if not is_grazed_hard and @feed_kg(here, accounts) >= 7 * @wanted_kg(here) {
      moves[herd.name] = :stay
      continue
    }

    choices = Field.all
      .filter(field => @walk_from(field).all(it => accounts[Int(it)].owed_days == 0))
      .filter(field => not taken.has(field) and @feed_kg(field, accounts) >= 7 * @eats_kg(herd))
      .sorted_by(field => -accounts[Int(field)].rested_days)
      .sorted_by(field => -@feed_kg(field, accounts))
    preferred = (@preferred.get(herd) else []).filter(field => choices.has(field))
    if (preferred + choices).first() is some(best) {
      moves[herd.name] = :move(Int(best))
      taken += @walk_from(best)
    } else {
      moves[herd.name] = :nowhere_to_go
    }
  }

  moves
}

data Outcome { book: Book, days: List<rain.Day>, model: Model, accounts: List<Account> }

// Writes a book of the steps that can happen, and replays them in the model.
fn modeled(steps: [Step], last_wait: Few) -> Outcome {
  first = time.Date.of(2026, 9, 20) else panic("that's a date")
  last = first.plus_days(steps.sum(step => step.wait) + last_wait) else panic("that's soon")
  var text = "season {first} to {last}\n", accounts = List<Account>()
  for it in Field.all {
    text += "pasture {it.name} {it.hectares} ha {it.kg_per_ha} kg/ha rest {it.rest}"
    text += " owed {it.owed} grazed {it.grazed}\n"
    accounts.push(Account {
      grass_kg: it.hectares * it.kg_per_ha,
      grazed_kg: it.hectares * it.grazed,
      owed_days: it.owed,
    })
  }

  text += "herd red in alto 12 cows 8 calves\nherd black in cerro 5 cows\n"
  days = first.through(last).map(date => rain.Day { date, mm: if date.day == 3 { 70 } else { 0 } })

  // Each day's lines are written above those of the day before, so the book is never in order.
  var model = Model.opening(), soil = Soil.at_season_start(), entries = ""
  for today, day in days {
    var reached = Field.all.filter(field => model.wanted_kg(field) > 0), lines = ""
    for at, step in steps {
      if steps[..=at].sum(it => it.wait) != today { continue }
      line = model.apply(step.event) else continue
      entered = day.date.plus_days(step.delay) else panic("that's soon")
      lines += "{day.date} {line} entered {entered}\n"
      reached += Field.all.filter(field => model.wanted_kg(field) > 0)
    }

    entries = lines + entries
    swards = Field.all.map(it => Sward {
      hectares: book.Tenths.units(it.hectares * 10),
      kg: accounts[Int(it)].grass_kg,
    })

    model_day(edit accounts, model, reached, soil.grow(day, swards))
  }

  for herd, fields in model.preferred {
    text += "prefer {herd.name} {fields.map(field => field.name).join(" ")}\n"
  }

  Outcome { book: book_reader.parse(text + entries), days, model, accounts }
}

// Replays both books, as if each day had a rain reading. Returns the report, and how the old book
// closed.
fn report_on(season_book: Book, days: [rain.Day]) -> (Text, OldAccounts) {
  rainfall = Rainfall { days, last_reading: season_book.season.last, readings_outside: 0 }
  ranch = replay.replay(season_book, days)
  closing = OldBook.replay_season(season_book, days)
  ("{Comparison(season_book, rainfall, closing, ranch)}", closing)
}

test "the new accounts and herds match the model" (steps: Steps, last_wait: Few) {
  expected = modeled(steps, last_wait)
  ranch = replay.replay(expected.book, expected.days)
  expect ranch.accounts == expected.accounts
  for name in Name.all {
    herd = ranch.herds.by_name.get(name.name)
    expect herd?.pasture == expected.model.field_of(name).map(field => Int(field))
    for class in Class.all {
      expect (herd.map(it => it.heads.of(class)) else 0) == expected.model.count(name, class.name)
    }
  }
}

test "the next moves match the model" (steps: Steps, last_wait: Few) {
  expected = modeled(steps, last_wait)
  ranch = replay.replay(expected.book, expected.days)
  expect advice.recommend(ranch, expected.book.preferences)
    == expected.model.next_moves(expected.accounts)
}

test "each herd is sent only to rested ground that it has to itself" (
  steps: Steps,
  last_wait: Few,
) {
  expected = modeled(steps, last_wait)
  ranch = replay.replay(expected.book, expected.days)
  recommended = advice.recommend(ranch, expected.book.preferences)
  expect Set.of(recommended.keys()) == Set.of(ranch.herds.by_name.keys())

  var taken = Set<Field>()
  for _, given in recommended {
    :move(to) = given else continue
    for field in expected.model.walk_from(Field.all[to]) {
      expect expected.accounts[Int(field)].owed_days == 0 and expected.model.wanted_kg(field) == 0
      expect taken.add(field)
    }
  }
}

// The proofs stop at the cells of the table, so this reads the finished text.
test "a move is printed as one just when its ground is rested" (steps: Steps, last_wait: Few) {
  season = modeled(steps, last_wait)
  (printed, closing) = report_on(season.book, season.days)
  moves = season.model.next_moves(season.accounts)

  var expected = List<Text>()
  for name in ["black", "red", "white"] {
    for given in [closing.herds.get(name)?.advice, moves.get(name)] {
      some(:move(to)) = given else continue
      ground = season.model.walk_from(Field.all[to])
      if ground.all(field => season.accounts[Int(field)].owed_days == 0) {
        expected.push(Field.all[to].name)
      }
    }
  }

  expect printed.lines().filter_map(line => line.cut_text("move to ").1.map(to => "{to}"))
    == expected
}

// The report's lines, with the "Next move" column cut down to whether it says to stay.
fn report_without_moves(season_book: Book, days: [rain.Day]) -> List<Text> {
  (printed, _) = report_on(season_book, days)
  var lines = List<Text>(), column: Size? = none
  for line in printed.lines() {
    if line.is_empty() { column = none }
    if line.ends_with("Next move") { column = line.size - "Next move".size }
    lines.push(
      if column is some(width) and not line.ends_with(" stay") {
        line.first_bytes(width)
      } else {
        line
      }
    )
  }

  lines
}

test "preferences change nothing but the next moves, and move no herd that would stay" (
  steps: Steps,
  last_wait: Few,
) {
  season = modeled(steps, last_wait)
  expect report_without_moves(season.book, season.days)
    == report_without_moves(Book { ..season.book, preferences: Map() }, season.days)
}

// The rest table comes first, with a row of the new book for each pasture.
fn new_rest_rows(season: Outcome) -> List<Text> {
  (printed, _) = report_on(season.book, season.days)
  rows = printed.lines().filter(line => line.trim().starts_with("new "))
  rows[..Field.all.size].map(row => "{row}")
}

test "a pasture is printed as ready now just when its ground is rested" (
  steps: Steps,
  last_wait: Few,
) {
  season = modeled(steps, last_wait)
  rows = new_rest_rows(season)
  for field in Field.all {
    is_rested = season.model.walk_from(field).all(it => season.accounts[Int(it)].owed_days == 0)
    expect rows[Int(field)].ends_with(" now") == is_rested
  }
}

// Leaves the ranch alone until a day begins with no rest owed to any of these fields. That's never,
// if cattle can reach them.
fn first_rested_day(season: Outcome, fields: [Field]) -> Text? {
  in_reach = Field.all.filter(field => season.model.wanted_kg(field) > 0)
  if fields.any(field => in_reach.has(field)) { return none }

  var accounts = season.accounts, days = 0
  while fields.any(field => accounts[Int(field)].owed_days > 0) {
    model_day(edit accounts, season.model, in_reach, Field.all.map(_ => 0))
    days += 1
  }

  date = season.book.season.last.plus_days(days + 1) else panic("that's soon")
  if days == 0 { "now" } else { "{date}" }
}

test "cattle put in on a ready date find rested ground, or the report warns of the gate" (
  steps: Steps,
  last_wait: Few,
) {
  season = modeled(steps, last_wait)
  rows = new_rest_rows(season)
  for field in Field.all {
    ready = rows[Int(field)].words().list()[5..].join(" ")
    ground = season.model.walk_from(field)
    if first_rested_day(season, [field]) is some(own_day) {
      last_day = first_rested_day(season, ground)
      slowest = ground.first_where(other => first_rested_day(season, [other]) == last_day)
        else panic("one of them is the last to be rested")
      expect ready
        == if last_day == own_day { own_day } else { "{own_day}, but open to {slowest.name}" }
    } else {
      expect ready.starts_with("in use")
    }
  }
}

fn is_in_row(row: Str, class: Str) -> Bool { row == class or row == "total" }

fn Model.stock_figures(self, row: Str, closing: OldAccounts) -> List<Int> {
  var figures: List<Int> = [Model.opening().animals.count(animal => is_in_row(row, animal.class))]
  for column in ["born", "bought", "sold", "died", "in", "out"] {
    figures.push(@ledger.count(it => it.0 == column and is_in_row(row, it.1)))
  }

  figures.push(@animals.count(animal => is_in_row(row, animal.class)))
  classes = Class.all.filter(class => is_in_row(row, class.name))
  figures.push(closing.herds.values().sum(it => classes.sum(class => it.herd.heads.of(class))))
  figures
}

test "the printed stock table matches the model" (steps: Steps, last_wait: Few) {
  season = modeled(steps, last_wait)
  (printed, closing) = report_on(season.book, season.days)

  var expected = List<Text>()
  for row in ["cows", "bulls", "steers", "heifers", "calves", "total"] {
    figures = season.model.stock_figures(row, closing)
    if figures.sum() > 0 {
      expected.push("{row} {figures.map(head => "{head}").join(" ")}")
    }
  }

  if printed.cut_text("Stock, in head\n").1 is some(rest) {
    rows = rest.cut_text("\n\n").0.lines().map(line => line.words().list().join(" "))
    expect not season.model.ledger.is_empty() and rows[1..] == expected
  } else {
    expect season.model.ledger.is_empty()
  }
}

test "with no gates and nothing late, the two books agree" (steps: Steps, last_wait: Few) {
  plain =
    steps.filter(step => step.event is not :swing(_, _)).map(step => Step { ..step, delay: 0 })
  season = modeled(plain, last_wait)
  ranch = replay.replay(season.book, season.days)
  closing = OldBook.replay_season(season.book, season.days)
  expect closing.accounts == ranch.accounts and closing.skipped_lines.is_empty()
  expect Map.of_pairs(closing.herds.map((name, it) => (name, it.herd))) == ranch.herds.by_name
  expect Map.of_pairs(closing.herds.map((name, it) => (name, it.advice)))
    == advice.recommend(ranch, season.book.preferences)
}

test "the old book has the herds that the new one would, from entries as they're entered" (
  steps: Steps,
  last_wait: Few,
) {
  season = modeled(steps, last_wait)
  var ranch = Ranch.opening(season.book), skipped_lines = List<Size>()
  for entry in season.book.entries.sorted_by(entry => entry.entered) {
    if entry.entered > season.book.season.last or entry.action is :open(_) | :close(_) { continue }
    ranch.apply(entry.action) catch _ { skipped_lines.push(entry.line) }
  }

  closing = OldBook.replay_season(season.book, season.days)
  expect closing.skipped_lines == skipped_lines
  expect Map.of_pairs(closing.herds.map((name, it) => (name, it.herd))) == ranch.herds.by_name
}

test "the old book keeps every head, however muddled it gets" (steps: Steps, last_wait: Few) {
  season = modeled(steps.filter(step => step.event is not :stock(_, _)), last_wait)
  heads = OldBook.replay_season(season.book, season.days).herds.map((_, it) => it.herd.heads)
  expect Class.all.map(class => heads.sum(it => it.of(class))) == [17, 0, 0, 0, 8]
}
