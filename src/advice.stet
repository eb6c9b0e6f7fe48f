// Recommends each herd's next move, from the new accounts.
part advice_rules

import ./accounts { kg_on }
import ./book { Preference }
import ./gates
import ./ranch { Ranch, eaten_in }

// Grass below this height is left for the plant to grow back from, and isn't counted as feed.
const residual_kg_per_ha = 800
const days_of_feed = 7

pub type Advice =
  | stay
  | move(to: Size)
  | nowhere_to_go  // it should move, but no rested pasture that's still free has enough feed

// Of the pastures that cattle could reach from this one, the one that's owed the most rest.
pub fn owed_rest_near(ranch: Ranch, pasture: Size) -> Size? {
  require pasture < ranch.pastures.size
  claim (result is none) == is_rested(ranch, pasture)
  claim if result is some(named) {
    named < ranch.pastures.size
      and is_joined(ranch, named, pasture)
      and every other, account in ranch.accounts {
        if is_joined(ranch, other, pasture) { account.owed_days <= ranch.accounts[named].owed_days }
      }
  }

  group = ranch.gates.group
  var most: Size? = none, most_days = 0
  for at, account in ranch.accounts {
    invariant (most is none) == (most_days == 0) and most_days >= 0
    invariant if most is some(named) {
      named < at and group[named] == group[pasture] and ranch.accounts[named].owed_days == most_days
    }

    invariant every other in 0..at {
      if group[other] == group[pasture] { ranch.accounts[other].owed_days <= most_days }
    }

    if group[at] == group[pasture] and account.owed_days > most_days {
      most = at
      most_days = account.owed_days
    }
  }

  most
}

spec fn is_joined(ranch: Ranch, a: Int, b: Int) -> Bool {
  ranch.gates.group.get(a) == ranch.gates.group.get(b)
}

// No rest is owed to this pasture, or to any that's joined to it.
pub spec fn is_rested(ranch: Ranch, pasture: Int) -> Bool {
  0 <= pasture < ranch.pastures.size and every other in 0..ranch.pastures.size {
    if ranch.gates.group[other] == ranch.gates.group[pasture] {
      ranch.accounts[other].owed_days == 0
    }
  }
}

// What each group of joined pastures has to offer, by its label.
data Outlook { feed_kg: Size = 0, is_grazed_hard: Bool = false }

fn outlooks(ranch: Ranch) -> List<Outlook> {
  claim result.size == ranch.pastures.size
  claim every label, outlook in result {
    outlook.feed_kg == feed_in(ranch, label)
      and outlook.is_grazed_hard == any at in 0..ranch.pastures.size { is_hard(ranch, label, at) }
  }

  var by_group = List.filled(ranch.pastures.size, Outlook {})
  for at, pasture in ranch.pastures {
    invariant every label, outlook in by_group {
      outlook.feed_kg == range_list(0, at).sum(done => feed_from(ranch, label, done))
    }

    invariant every label, outlook in by_group {
      outlook.is_grazed_hard == any done in 0..at { is_hard(ranch, label, done) }
    }

    account = ranch.accounts[at]
    edit outlook = by_group[ranch.gates.group[at]]
    outlook.feed_kg += max(account.grass_kg - kg_on(pasture.hectares, residual_kg_per_ha), 0)
    if account.grazing(pasture) == :hard { outlook.is_grazed_hard = true }
  }

  by_group
}

fn rested_pastures(ranch: Ranch) -> List<Size> {
  claim every pasture in result { is_rested(ranch, pasture) }
  claim every pasture in 0..ranch.pastures.size {
    if is_rested(ranch, pasture) { result.has(pasture) }
  }

  var rested = List<Size>()
  for at in 0..ranch.pastures.size {
    if owed_rest_near(ranch, at) is none { rested.push(at) }
  }

  rested
}

// The first of a herd's choices that's free and has enough feed, or else the best free pasture that
// has. A preference only chooses among the free ones, so it can't lead to one that's owed rest.
fn choose(ranch: Ranch, by_group: [Outlook], free: [Size], choices: [Size], week_kg: Int) -> Size? {
  proved require by_group.size == ranch.pastures.size
    and every at in free { at < ranch.pastures.size }
  proved require every label, outlook in by_group { outlook.feed_kg == feed_in(ranch, label) }
  claim if result is some(to) {
    free.has(to) and feed_near(ranch, to) >= week_kg and every other in free {
      not (feed_near(ranch, other) >= week_kg and is_better(ranch, choices, other, to))
    }
  } else {
    every other in free { feed_near(ranch, other) < week_kg }
  }

  group = ranch.gates.group
  for at in choices {
    if free.has(at) and by_group[group[at]].feed_kg >= week_kg { return at }
  }

  best = try free.min_by(at => (-by_group[group[at]].feed_kg, -ranch.accounts[at].rested_days, at))
  if by_group[group[best]].feed_kg >= week_kg { best } else { none }
}

// Returns advice for every herd, by its name.
pub fn recommend(ranch: Ranch, preferences: Map<Text, Preference>) -> Map<Text, Advice> {
  claim every _, advice in result {
    if advice is :move(to) { is_rested(ranch, to) }
  }

  // Every herd gets advice, and is told to stay just when no move is due.
  claim every name: Text { result.has(name) == ranch.herds.by_name.has(name) }
  claim every name, herd in ranch.herds.by_name {
    (result.get(name) == :stay) == not is_move_due(ranch, herd.pasture)
  }

  claim every name: Text { is_best(ranch, preferences, result, name) }

  // Two herds never end up on the same ground.
  claim every name, advice in result {
    every other, other_advice in result {
      if name != other and advice is :move(to) { not is_sent_near(ranch, other_advice, to) }
    }
  }

  group = ranch.gates.group
  by_group = outlooks(ranch)
  wanted_kg = ranch.wanted_by_group()
  var free = rested_pastures(ranch), advice = Map<Text, Advice>()

  // The herd that eats the most chooses first.
  herds =
    ranch.herds.by_name.entry_list().sorted_by(herd => (-herd.value.heads.daily_kg(), herd.key[..]))
  for turn, herd in herds {
    invariant every name: Text {
      advice.has(name) == any done in herds[..turn] { done.key == name }
    }

    invariant every done in herds[..turn] {
      (advice.get(done.key) == :stay) == not is_move_due(ranch, done.value.pasture)
    }

    invariant every pasture in free { is_rested(ranch, pasture) }
    invariant every pasture in free {
      every other: Text { not is_sent_near(ranch, advice.get(other), pasture) }
    }

    invariant every pasture in 0..ranch.pastures.size {
      if is_rested(ranch, pasture) and not free.has(pasture) {
        any other: Text { is_sent_near(ranch, advice.get(other), pasture) }
      }
    }

    invariant every name: Text { is_best(ranch, preferences, advice, name) }

    // Without these two, the search for the next step is near its limit.
    prove every done in herds[..=turn] { eats_kg(ranch, done.key) == done.value.heads.eats_kg() }
    prove every done in herds[..turn] { done.key != herd.key }

    prove every done in herds[..turn] { chooses_before(ranch, done.key, herd.key) }
    prove every name: Text {
      if advice.has(name) { chooses_before(ranch, name, herd.key) }
    }

    prove eats_kg(ranch, herd.key) == herd.value.heads.eats_kg()

    here = group[herd.value.pasture]
    if not by_group[here].is_grazed_hard
        and by_group[here].feed_kg >= days_of_feed * wanted_kg[here] {
      advice[herd.key] = :stay
      continue
    }

    choices = preferences.get(herd.key)?.pastures else []
    week_kg = days_of_feed * herd.value.heads.daily_kg()
    if choose(ranch, by_group, free, choices, week_kg) is some(to) {
      advice[herd.key] = :move(to)
      taken = group[to]
      free.retain(at => group[at] != taken)
    } else {
      advice[herd.key] = :nowhere_to_go
    }
  }

  advice
}

// The same rule from the pasture's side, with no mention of groups: a herd that takes the advice
// can't walk, through any number of open gates, into a pasture that's owed rest.
pub proof fn no_walk_reaches_owed_rest(
  ranch: Ranch,
  preferences: Map<Text, Preference>,
  name: Text,
  path: [Size],
) {
  require gates.is_walk(ranch.gates, path),
    recommend(ranch, preferences).get(name) == :move(path[0])
  claim ranch.accounts.get(path[path.size - 1])?.owed_days == 0

  gates.walk_stays_in_group(ranch.gates, path)
}
