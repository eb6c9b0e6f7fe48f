import ./book_reader
import ./cattle { Heads }
import ./gates { Gate }

// The 30 cows in A want 300 kg a day. Nothing grows in these tests, to keep the sums plain.
fn three_pastures(kg_per_ha: [Int; 3]) -> Ranch {
  text = """
    season 2026-09-01 to 2026-09-30
    pasture A 10 ha {kg_per_ha[0]} kg/ha rest 30
    pasture B 10 ha {kg_per_ha[1]} kg/ha rest 30 owed 5
    pasture C 40 ha {kg_per_ha[2]} kg/ha rest 20 owed 5
    herd Cria in A 30 cows
    """
  Ranch.opening(book_reader.parse(text))
}

fn Ranch.pass_day(edit self, actions: [Action]) {
  for action in actions { @apply(action) }
  @end_day([0, 0, 0])
}

fn Ranch.grazed(self) -> List<Size> { @accounts.map(account => account.grazed_kg) }
fn Ranch.rest(self) -> List<(Size, Size)> { @accounts.map(it => (it.rested_days, it.owed_days)) }

const a_b = Gate { a: 0, b: 1 }
const b_c = Gate { a: 1, b: 2 }

test "behind closed gates, one pasture is grazed and the others rest" {
  var ranch = three_pastures([1000, 1000, 1000])
  ranch.end_day([1, 2, 3])
  expect ranch.accounts.map(account => account.grass_kg) == [9701, 10_002, 40_003]
  expect ranch.rest() == [(0, 30), (1, 4), (1, 4)]
}

test "cattle graze through a chain of open gates, where the grass is" {
  var ranch = three_pastures([1000, 3000, 500])
  ranch.pass_day([:open(b_c), :open(a_b)])
  expect ranch.grazed() == [50, 150, 100]
  expect ranch.rest() == [(0, 30), (0, 30), (0, 20)]
}

test "a bare pasture behind an open gate isn't resting, though there's nothing to eat" {
  var ranch = three_pastures([1000, 0, 1000])
  ranch.pass_day([:open(a_b)])
  expect ranch.grazed() == [300, 0, 0] and ranch.rest()[1] == (0, 30)
}

test "when every pasture is bare, the cattle spread by area" {
  var ranch = three_pastures([0, 0, 0])
  ranch.pass_day([:open(a_b), :open(b_c)])
  expect ranch.grazed() == [50, 50, 200]
}

test "a single kilogram of grass is enough to draw all the cattle" {
  var ranch = three_pastures([0, 0, 0])
  ranch.apply(:open(a_b))
  ranch.end_day([0, 1, 0])
  expect ranch.grazed() == [0, 300, 0]
}

test "a gate between two empty pastures doesn't disturb their rest" {
  var ranch = three_pastures([1000, 1000, 1000])
  ranch.pass_day([:open(b_c)])
  expect ranch.rest() == [(0, 30), (1, 4), (1, 4)]
}

test "a gate that's open for a part of a day costs that day's rest" {
  var ranch = three_pastures([1000, 1000, 1000])
  ranch.pass_day([:open(a_b), :close(a_b)])
  expect ranch.grazed() == [300, 0, 0] and ranch.rest() == [(0, 30), (0, 5), (1, 4)]
}

test "rest begins on the day after the cattle leave" {
  var ranch = three_pastures([1000, 1000, 1000])
  ranch.pass_day([])
  ranch.pass_day([:move("Cria", 2)])
  expect ranch.rest()[0] == (0, 30)
  ranch.pass_day([])
  expect ranch.rest()[0] == (1, 29)
}

test "cattle don't eat on the day they go, but all that they could reach loses its rest" {
  var ranch = three_pastures([1000, 1000, 1000])
  ranch.pass_day([:open(a_b)])
  ranch.pass_day([:sold("Cria", Heads { cows: 30 })])
  expect ranch.grazed() == [150, 150, 0] and ranch.rest() == [(0, 30), (0, 30), (2, 3)]
  ranch.pass_day([])
  expect ranch.rest() == [(1, 29), (1, 29), (3, 2)]
}

test "bought cattle eat on the day they arrive, even on ground that's owed rest" {
  var ranch = three_pastures([1000, 1000, 1000])
  ranch.pass_day([:bought_in("Lote", 1, Heads { steers: 10 }), :born("Cria", 5)])
  expect ranch.grazed() == [320, 90, 0] and ranch.rest() == [(0, 30), (0, 30), (1, 4)]
}

test "cattle that are bought and sold on one day only pass through" {
  var ranch = three_pastures([1000, 1000, 1000])
  ranch.pass_day([:bought_in("Paso", 1, Heads { cows: 9 }), :sold("Paso", Heads { cows: 9 })])
  expect ranch.grazed() == [300, 0, 0] and ranch.rest() == [(0, 30), (0, 5), (1, 4)]
}

test "sharing out the feed neither adds to it nor loses any" (
  kg_per_ha: [u8; 3],
  open_a_b: Bool,
  open_b_c: Bool,
) {
  var ranch = three_pastures([kg_per_ha[0], kg_per_ha[1], kg_per_ha[2]])
  if open_a_b { ranch.apply(:open(a_b)) }
  if open_b_c { ranch.apply(:open(b_c)) }
  before = ranch.accounts.map(account => account.grass_kg)
  within_reach_kg = before[..if not open_a_b { 1 } else if not open_b_c { 2 } else { 3 }].sum()

  ranch.pass_day([])
  expect ranch.grazed().sum() == 300
  expect before.sum() - ranch.accounts.sum(account => account.grass_kg) == min(300, within_reach_kg)
}
