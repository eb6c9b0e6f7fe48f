// What the foreman's book says, for claims to hold the replay to. Nothing here is ever run, and
// nothing here reads the day on which an entry was written down.
import time { Date }
import ./book { Action, Book, Entry, Season }
import ./cattle { Class }
import ./gates { Gate, are_joined }
import ./herds
import ./rain
import ./ranch { Ranch, can_reach }
import ./stock { net_change }

// What happened on one day, in the order of the lines.
pub spec fn actions_on(book: Book, date: Date) -> [Action] {
  book.entries.filter(entry => entry.happened == date).map(entry => entry.action)
}

pub spec fn actions_during(book: Book, days: [rain.Day]) -> [Action] {
  day = days.last() else return []
  actions_during(book, days[..days.size - 1]) + actions_on(book, day.date)
}

// Where a herd is after these actions, or none if there's no such herd by then.
pub spec fn place_after(book: Book, actions: [Action], name: Text) -> Size? {
  action = actions.last() else return herds.place(book.herds, name)
  earlier = actions[..actions.size - 1]
  match action {
    :move(herd, to) if name == herd => to
    :split(herd, new_herd, _) if name == new_herd => place_after(book, earlier, herd)
    :mix(herd, _) if name == herd => none
    :bought_in(new_herd, pasture, _) if name == new_herd => pasture
    :sold(herd, heads) | :died(herd, heads) if name == herd => {
      is_all = every class: Class { count_after(book, earlier, name, class) == heads.of(class) }
      if is_all { none } else { place_after(book, earlier, name) }
    }
    else => place_after(book, earlier, name)
  }
}

pub spec fn count_after(book: Book, actions: [Action], name: Text, class: Class) -> Int {
  action = actions.last() else return herds.count(book.herds, name, class)
  earlier = actions[..actions.size - 1]
  before = count_after(book, earlier, name, class)
  match action {
    :split(herd, _, heads) if name == herd => before - heads.of(class)
    :split(_, new_herd, heads) if name == new_herd => heads.of(class)
    :mix(herd, _) if name == herd => 0
    :mix(herd, into) if name == into => before + count_after(book, earlier, herd, class)
    :born(herd, calves) if name == herd and class == :calves => before + calves
    :bought(herd, heads) if name == herd => before + heads.of(class)
    :bought_in(new_herd, _, heads) if name == new_herd => heads.of(class)
    :sold(herd, heads) | :died(herd, heads) if name == herd => before - heads.of(class)
    :reclass(herd, change) if name == herd => before + change.net(class)
    else => before
  }
}

pub spec fn open_after(actions: [Action]) -> [Gate] {
  action = actions.last() else return []
  before = open_after(actions[..actions.size - 1])
  match action {
    :open(gate) => before + [gate]
    :close(gate) => before.filter(other => not other.is_same_as(gate))
    else => before
  }
}

// These herds have all the cattle that the actions leave on the ranch, and no more.
pub spec fn adds_up_after(book: Book, actions: [Action], closing: Map<Text, herds.Herd>) -> Bool {
  every class: Class {
    herds.head_count(closing, class)
      == herds.head_count(book.herds, class) + actions.sum(action => net_change(action, class))
  }
}

// The ranch has just the herds and the open gates that these actions leave.
pub spec fn stands_after(ranch: Ranch, book: Book, actions: [Action]) -> Bool {
  ranch.gates.open_now == open_after(actions)
    and (every name: Text {
      herds.place(ranch.herds.by_name, name) == place_after(book, actions, name)
    })
    and every name: Text {
      every class: Class {
        herds.count(ranch.herds.by_name, name, class) == count_after(book, actions, name, class)
      }
    }
}

pub spec fn is_in_reach_after(book: Book, actions: [Action], pasture: Int) -> Bool {
  any name: Text {
    place_after(book, actions, name) is some(place)
      and are_joined(open_after(actions), pasture, place)
  }
}

// Whether cattle could reach the pasture before `later`, or after any one of those actions.
pub spec fn is_reached_during(
  book: Book,
  earlier: [Action],
  later: [Action],
  pasture: Int,
) -> Bool {
  is_in_reach_after(book, earlier + later, pasture)
    or (later.size > 0 and is_reached_during(book, earlier, later[..later.size - 1], pasture))
}

// The whole days in a row, up to the last of `days`, on which no cattle could reach the pasture.
pub spec fn days_rested(book: Book, days: [rain.Day], pasture: Int) -> Int {
  claim result >= 0

  day = days.last() else return 0
  earlier = days[..days.size - 1]
  if is_reached_during(book, actions_during(book, earlier), actions_on(book, day.date), pasture) {
    0
  } else {
    days_rested(book, earlier, pasture) + 1
  }
}

// The rest that a pasture would still be owed if all its grazing had been light.
pub spec fn least_owed(book: Book, days: [rain.Day], pasture: Int) -> Int {
  claim result >= 0

  listed = book.pastures.get(pasture) else return 0
  if days.is_empty() { return listed.opening_owed_days }
  before = least_owed(book, days[..days.size - 1], pasture)
  if is_in_reach_after(book, actions_during(book, days), pasture) {
    max(before, listed.rest_days)
  } else if days_rested(book, days, pasture) > 0 {
    max(before - 1, 0)
  } else {
    before
  }
}

// The ranch is as the book has it at the end of these days. In particular, rest that's owed has
// been paid off only by whole days with no cattle in reach.
pub spec fn is_replayed(ranch: Ranch, book: Book, days: [rain.Day]) -> Bool {
  ranch.pastures == book.pastures
    and stands_after(ranch, book, actions_during(book, days))
    and (every at, account in ranch.accounts { account.rested_days == days_rested(book, days, at) })
    and every at, account in ranch.accounts { account.owed_days >= least_owed(book, days, at) }
}

// At the end of these days, a herd put here couldn't walk to any cattle, or to ground that's owed
// rest.
pub spec fn is_free_ground(book: Book, days: [rain.Day], pasture: Int) -> Bool {
  actions = actions_during(book, days)
  every other in 0..book.pastures.size {
    if are_joined(open_after(actions), pasture, other) {
      least_owed(book, days, other) == 0 and not is_in_reach_after(book, actions, other)
    }
  }
}

// Cattle can reach just the pastures that the book says they can.
pub proof fn reach_is_as_written(ranch: Ranch, book: Book, actions: [Action]) {
  require stands_after(ranch, book, actions)
  claim every at in 0..ranch.pastures.size {
    can_reach(ranch.herds, ranch.gates, at) == is_in_reach_after(book, actions, at)
  }
}

// No entry is left out or counted twice: just one of the season's days is its own.
pub proof fn every_entry_has_one_day(book: Book, days: [rain.Day], entry: Entry) {
  require rain.is_every_day(days, book.season), book.is_within_season(), book.entries.has(entry)

  spec own = time.days_between(book.season.first, entry.happened)
  claim 0 <= own < days.size
  claim every at, day in days { (day.date == entry.happened) == (at == own) }
}

// What the entries of the season's first `days` days add to a class.
spec fn net_within(season: Season, entries: [Entry], days: Int, class: Class) -> Int {
  entries.sum(entry => {
    if time.days_between(season.first, entry.happened) < days {
      net_change(entry.action, class)
    } else {
      0
    }
  })
}

proof fn one_more_day(season: Season, entries: [Entry], date: Date, class: Class) {
  spec at = time.days_between(season.first, date)
  claim net_within(season, entries, at + 1, class)
    == net_within(season, entries, at, class)
      + entries
        .filter(entry => entry.happened == date)
        .map(entry => entry.action)
        .sum(action => net_change(action, class))

  if entries.size > 0 {
    one_more_day(season, entries[..entries.size - 1], date, class)
  }
}

proof fn first_days_add_up(book: Book, days: [rain.Day], count: Int, class: Class) {
  require rain.is_every_day(days, book.season), book.is_within_season(), 0 <= count <= days.size
  claim actions_during(book, days[..count]).sum(action => net_change(action, class))
    == net_within(book.season, book.entries, count, class)

  if count > 0 {
    first_days_add_up(book, days, count - 1, class)
    one_more_day(book.season, book.entries, days[count - 1].date, class)
  }
}

// Adding up the entries day by day gives the same as adding them up line by line.
pub proof fn days_add_up_to_lines(book: Book, days: [rain.Day], class: Class) {
  require rain.is_every_day(days, book.season), book.is_within_season()
  claim actions_during(book, days).sum(action => net_change(action, class))
    == book.entries.sum(entry => net_change(entry.action, class))

  first_days_add_up(book, days, days.size, class)
}
