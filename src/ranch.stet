// The new grazing accounts: the whole ranch, one entry and one day at a time.
import ./accounts { Account, Usage, is_as_listed, rest_earned }
import ./book { Action, Book, Pasture }
import ./cattle { Class, Heads }
import ./gates { Gates, is_walk, walk_stays_in_group }
import ./herds {
  Herds, can_reclass, can_split, has_cattle, has_mother, head_count, is_added, is_mixed, is_moved,
  is_reclassed, is_removed, is_split, none_is_empty, place,
}
import ./stock { net_change }

// Each list has an item for each pasture.
pub type Ranch {
  pub readonly pastures: List<Pasture>,
  pub readonly herds: Herds,
  pub readonly gates: Gates,
  pub readonly accounts: List<Account>,
  pub readonly reached_today: List<Bool>,  // whether cattle could reach it at any time today
}
  claim @gates.group.size == @pastures.size
  claim @accounts.size == @pastures.size and @reached_today.size == @pastures.size
  claim every _, herd in @herds.by_name { herd.pasture < @pastures.size }
  claim every pasture in 0..@pastures.size {
    if can_reach(@herds, @gates, pasture) { @reached_today[pasture] }
  }

pub spec fn can_reach(herds: Herds, gates: Gates, pasture: Int) -> Bool {
  any _, herd in herds.by_name {
    herd.pasture < gates.group.size and gates.group.get(pasture) == gates.group[herd.pasture]
  }
}

// The same rule from the cattle's side, with no mention of groups: wherever a herd could walk to,
// through any number of open gates, is within reach.
pub proof fn walks_are_within_reach(ranch: Ranch, name: Text, path: [Size]) {
  require is_walk(ranch.gates, path), ranch.herds.by_name.get(name)?.pasture == path[0]
  claim can_reach(ranch.herds, ranch.gates, path[path.size - 1])

  // The walk ends in the group where it began, and that's the herd's.
  walk_stays_in_group(ranch.gates, path)
}

// Whether cattle can reach each pasture.
fn within_reach(herds: Herds, gates: Gates) -> List<Bool> {
  claim result.size == gates.group.size
  claim every _, herd in herds.by_name { herd.pasture < gates.group.size }
  claim every pasture in 0..result.size { result[pasture] == can_reach(herds, gates, pasture) }

  var is_stocked = List.filled(gates.group.size, false)
  for _, herd in herds.by_name {
    invariant every label in 0..is_stocked.size {
      is_stocked[label] == any name, done in herds.by_name {
        not _rest.has(name) and gates.group.get(done.pasture) == label
      }
    }

    is_stocked[gates.group[herd.pasture]] = true
  }

  gates.group.map(label => is_stocked[label])
}

pub fn Ranch.opening(book: Book) -> Ranch {
  proved require none_is_empty(book.herds)
  claim identical(result.herds.by_name, book.herds) and result.gates.open_now.is_empty()
  claim result.pastures == book.pastures
  claim every at, pasture in book.pastures {
    is_as_listed(result.accounts[at], pasture)
      and result.reached_today[at] == can_reach(result.herds, result.gates, at)
  }

  herds = Herds(book.herds)
  gates = Gates.all_closed(book.pastures.size)
  Ranch {
    pastures: book.pastures,
    accounts: book.pastures.map(pasture => Account.opening(pasture)),
    reached_today: within_reach(herds, gates),
    herds,
    gates,
  }
}

pub spec fn can_happen(ranch: Ranch, action: Action) -> Bool {
  herds = ranch.herds.by_name
  match action {
    :move(herd, _) => herds.has(herd)
    :split(herd, new_herd, heads) => can_split(herds, herd, new_herd, heads)
    :mix(herd, into) => herd != into and herds.has(herd) and herds.has(into)
    :open(gate) => not ranch.gates.is_open(gate)
    :close(gate) => ranch.gates.is_open(gate)
    :born(herd, _) => has_mother(herds, herd)
    :bought(herd, _) => herds.has(herd)
    :bought_in(new_herd, _, _) => not herds.has(new_herd)
    :sold(herd, heads) | :died(herd, heads) => has_cattle(herds, herd, heads)
    :reclass(herd, change) => can_reclass(herds, herd, change)
  }
}

pub fn Ranch.apply(edit self, action: Action) {
  claim succeeds == can_happen(old self, action)
  claim if fails { identical(self, old self) }
  claim @accounts == old @accounts and @pastures == old @pastures
  claim if succeeds {
    every class: Class {
      head_count(@herds.by_name, class)
        == head_count(old @herds.by_name, class) + net_change(action, class)
    }
  }

  // It leaves the herds and the gates as it says, and changes nothing else about them.
  claim if succeeds {
    spec before = old @herds.by_name
    match action {
      :move(herd, to) => is_moved(before, @herds.by_name, herd, to)
      :split(herd, new_herd, heads) => is_split(before, @herds.by_name, herd, new_herd, heads)
      :mix(herd, into) => is_mixed(before, @herds.by_name, herd, into)
      :open(_) | :close(_) => identical(@herds.by_name, before)
      :born(herd, calves) =>
        is_added(before, @herds.by_name, herd, Heads { calves }, place(before, herd))
      :bought(herd, heads) => is_added(before, @herds.by_name, herd, heads, place(before, herd))
      :bought_in(herd, pasture, heads) => is_added(before, @herds.by_name, herd, heads, pasture)
      :sold(herd, heads) | :died(herd, heads) => is_removed(before, @herds.by_name, herd, heads)
      :reclass(herd, change) => is_reclassed(before, @herds.by_name, herd, change)
    }
  }

  claim if succeeds {
    spec before = old @gates.open_now
    match action {
      :open(gate) => @gates.open_now == before + [gate]
      :close(gate) => @gates.open_now == before.filter(other => not other.is_same_as(gate))
      else => @gates.open_now == before
    }
  }

  claim every pasture in 0..@pastures.size {
    @reached_today[pasture] == ((old @reached_today)[pasture] or can_reach(@herds, @gates, pasture))
  }

  match action {
    :move(herd, to) => @herds.move(herd, to)
    :split(herd, new_herd, heads) => @herds.split(herd, new_herd, heads)
    :mix(herd, into) => @herds.mix(herd, into)
    :open(gate) => @gates.open(gate)
    :close(gate) => @gates.close(gate)
    :born(herd, calves) => @herds.calve(herd, calves)
    :bought(herd, heads) => @herds.add(herd, heads)
    :bought_in(new_herd, pasture, heads) => @herds.start(new_herd, pasture, heads)
    :sold(herd, heads) | :died(herd, heads) => @herds.remove(herd, heads)
    :reclass(herd, change) => @herds.reclass(herd, change)
  }

  reached_now = within_reach(@herds, @gates)
  @reached_today = List.filled_by(@pastures.size, at => @reached_today[at] or reached_now[at])
}

type Kilograms = Decimal(0)

// Splits what cattle want in proportion to `weights`, which can't all be 0.
fn share_out(wanted_kg: Size, weights: [Int]) -> List<Size> {
  claim result.size == weights.size and result.sum() == wanted_kg

  shares = Kilograms.units(wanted_kg).split_by_weights(weights) else panic("a weight is positive")
  shares.map(share => share.units)
}

// What all the herds in a group of joined pastures eat in a day.
pub spec fn eaten_in(herds: Herds, gates: Gates, label: Int) -> Int {
  herds.by_name.values().sum(herd => {
    if gates.group.get(herd.pasture) == label { herd.heads.eats_kg() } else { 0 }
  })
}

// What the cattle want in a day from each group of joined pastures, by its label.
pub fn Ranch.wanted_by_group(self) -> List<Size> {
  claim result.size == @pastures.size
  claim every label, kg in result { kg == eaten_in(@herds, @gates, label) }

  var wanted_kg: List<Size> = List.filled(@pastures.size, 0)
  for _, herd in @herds.by_name {
    wanted_kg[@gates.group[herd.pasture]] += herd.heads.daily_kg()
  }

  wanted_kg
}

pub spec fn members_of(gates: Gates, label: Int) -> [Int] {
  range_list(0, gates.group.size).filter(at => gates.group[at] == label)
}

// The kilograms for the pastures of one group, added up.
spec fn total_in(gates: Gates, label: Int, kg: [Int]) -> Int {
  members_of(gates, label).sum(at => kg.get(at) else 0)
}

// Cattle spread over joined pastures by the grass in each, or by area if they're all bare.
fn Ranch.wanted_by_pasture(self) -> List<Size> {
  claim result.size == @pastures.size
  claim every label in 0..@pastures.size {
    total_in(@gates, label, result) == eaten_in(@herds, @gates, label)
  }

  group_kg = @wanted_by_group()
  var wanted_kg: List<Size> = List.filled(@pastures.size, 0)
  for label, members in @gates.members() {
    invariant wanted_kg.size == @pastures.size
    invariant every done in 0..label { total_in(@gates, done, wanted_kg) == group_kg[done] }
    invariant every at, kg in wanted_kg {
      if @gates.group[at] >= label { kg == 0 }
    }

    if group_kg[label] == 0 { continue }

    is_bare = members.all(at => @accounts[at].grass_kg == 0)
    weights: List<Int> = members.map(at => {
      if is_bare { @pastures[at].hectares.units } else { @accounts[at].grass_kg }
    })

    shares = share_out(group_kg[label], weights)
    spec before = wanted_kg
    prove every a, first in members {
      every b in 0..a { members[b] != first }
    }

    for index, share in shares {
      invariant wanted_kg.size == @pastures.size
      invariant every done in 0..index { wanted_kg[members[done]] == shares[done] }
      invariant every at, kg in wanted_kg {
        if @gates.group[at] != label { kg == before[at] }
      }

      wanted_kg[members[index]] = share
    }

    prove total_in(@gates, label, wanted_kg) == shares.sum()
    prove every done in 0..label {
      total_in(@gates, done, wanted_kg) == total_in(@gates, done, before)
    }
  }

  wanted_kg
}

// The grazing that a day added to a pasture's account.
pub spec fn charged_kg(before: Ranch, after: Ranch, at: Int) -> Int {
  if not can_reach(after.herds, after.gates, at) { return 0 }
  (after.accounts.get(at)?.grazed_kg else 0) - (before.accounts.get(at)?.grazed_kg else 0)
}

// Adds the day's growth, lets the cattle eat, and counts a day of rest wherever it was earned.
pub fn Ranch.end_day(edit self, grown_kg: [Size]) {
  require grown_kg.size == @pastures.size
  claim identical(@herds, old @herds) and @gates == old @gates and @pastures == old @pastures

  // A pasture that cattle could reach at any time today hasn't rested, and any other has.
  claim every at in 0..@pastures.size {
    spec before = (old @accounts)[at]
    if (old @reached_today)[at] {
      @accounts[at].rested_days == 0 and @accounts[at].owed_days >= before.owed_days
    } else {
      @accounts[at].rested_days == before.rested_days + 1
        and @accounts[at].owed_days == max(before.owed_days - 1, 0)
    }
  }

  // A pasture that they can still reach is owed a whole rest.
  claim every at in 0..@pastures.size {
    if can_reach(@herds, @gates, at) { @accounts[at].owed_days >= @pastures[at].rest_days }
  }

  // It's owed just what its grazing calls for, or what it was owed before if that's more. Any
  // other is owed no more than before, and its grazing is remembered until its rest is finished.
  claim every at, account in @accounts {
    spec before = (old @accounts)[at]
    if can_reach(@herds, @gates, at) {
      account.owed_days == max(before.owed_days, rest_earned(@pastures[at], account.grazed_kg))
    } else {
      account.owed_days <= before.owed_days
        and (account.owed_days == 0 or account.grazed_kg == before.grazed_kg)
    }
  }

  // Open gates spread what the cattle eat, and never add to it or lose any.
  claim every label in 0..@pastures.size {
    members_of(@gates, label).sum(at => charged_kg(old self, self, at))
      == eaten_in(@herds, @gates, label)
  }

  // The grass is what there was and what grew, less that share of the grazing, if it was there.
  claim every at, account in @accounts {
    account.grass_kg
      == max((old @accounts)[at].grass_kg + grown_kg[at] - charged_kg(old self, self, at), 0)
  }

  // Tomorrow begins with only those pastures reached.
  claim every at in 0..@pastures.size { @reached_today[at] == can_reach(@herds, @gates, at) }

  for at, kg in grown_kg { @accounts[at].grass_kg += kg }

  spec grown = @accounts
  prove every at, account in grown { account.grazed_kg == (old @accounts)[at].grazed_kg }

  wanted_kg = @wanted_by_pasture()
  reached_now = within_reach(@herds, @gates)
  for at, edit account in @accounts {
    usage: Usage = if reached_now[at] {
      :grazed(wanted_kg[at])
    } else if @reached_today[at] {
      :passed_through
    } else {
      :rested
    }

    account.record(@pastures[at], usage)
  }

  prove every at, account in @accounts {
    if reached_now[at] { account.grazed_kg == grown[at].grazed_kg + wanted_kg[at] }
  }

  @reached_today = reached_now

  // A pasture that no cattle can reach is in a group with no herds, so nothing was wanted of it.
  prove every at in 0..@pastures.size {
    if not @reached_today[at] { wanted_kg[at] == 0 }
  } by {
    prove eaten_in(@herds, @gates, @gates.group[at]) == 0
    prove members_of(@gates, @gates.group[at]).has(at)
  }

  prove every at in 0..@pastures.size { charged_kg(old self, self, at) == wanted_kg[at] }
  prove every label in 0..@pastures.size {
    members_of(@gates, label).sum(at => charged_kg(old self, self, at))
      == total_in(@gates, label, wanted_kg)
  }
}
