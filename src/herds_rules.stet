// When each change to the herds can happen and what it does, which herds.stet is proved to follow.
part of herds

pub spec fn head_count(herds: Map<Text, Herd>, class: Class) -> Int {
  herds.values().sum(herd => herd.heads.of(class))
}

pub spec fn same_cattle(a: Map<Text, Herd>, b: Map<Text, Herd>) -> Bool {
  every class: Class { head_count(a, class) == head_count(b, class) }
}

// Where a herd is, or none if there's no such herd.
pub spec fn place(herds: Map<Text, Herd>, name: Text) -> Size? { herds.get(name)?.pasture }

// A herd that doesn't exist has no cattle.
pub spec fn count(herds: Map<Text, Herd>, name: Text, class: Class) -> Int {
  if herds.get(name) is some(herd) { herd.heads.of(class) } else { 0 }
}

spec fn are_same_except(before: Map<Text, Herd>, after: Map<Text, Herd>, names: [Text]) -> Bool {
  every other: Text { names.has(other) or after.get(other) == before.get(other) }
}

pub spec fn is_moved(
  before: Map<Text, Herd>,
  after: Map<Text, Herd>,
  name: Text,
  to: Size,
) -> Bool {
  place(after, name) == to
    and after.get(name)?.heads == before.get(name)?.heads
    and are_same_except(before, after, [name])
}

pub spec fn has_cattle(herds: Map<Text, Herd>, name: Text, heads: Heads) -> Bool {
  herds.has(name) and every class: Class { heads.of(class) <= count(herds, name, class) }
}

// The herd has all the cattle that are drawn out and at least one more, and the new name is free.
pub spec fn can_split(herds: Map<Text, Herd>, name: Text, new_name: Text, heads: Heads) -> Bool {
  has_cattle(herds, name, heads) and herds.get(name)?.heads != heads and not herds.has(new_name)
}

pub spec fn is_split(
  before: Map<Text, Herd>,
  after: Map<Text, Herd>,
  name: Text,
  new_name: Text,
  heads: Heads,
) -> Bool {
  place(after, name) == place(before, name)
    and place(after, new_name) == place(before, name)
    and after.get(new_name)?.heads == heads
    and (every class: Class {
      count(after, name, class) == count(before, name, class) - heads.of(class)
    })
    and are_same_except(before, after, [name, new_name])
}

pub spec fn is_mixed(
  before: Map<Text, Herd>,
  after: Map<Text, Herd>,
  name: Text,
  into: Text,
) -> Bool {
  not after.has(name)
    and place(after, into) == place(before, into)
    and (every class: Class {
      count(after, into, class) == count(before, into, class) + count(before, name, class)
    })
    and are_same_except(before, after, [name, into])
}

pub spec fn has_mother(herds: Map<Text, Herd>, name: Text) -> Bool {
  count(herds, name, :cows) > 0 or count(herds, name, :heifers) > 0
}

// The herd has gained these cattle, and is in this pasture.
pub spec fn is_added(
  before: Map<Text, Herd>,
  after: Map<Text, Herd>,
  name: Text,
  heads: Heads,
  pasture: Size?,
) -> Bool {
  place(after, name) == pasture
    and (every class: Class {
      count(after, name, class) == count(before, name, class) + heads.of(class)
    })
    and are_same_except(before, after, [name])
}

// The herd has lost these cattle. It stays where it was, unless they were all that it had.
pub spec fn is_removed(
  before: Map<Text, Herd>,
  after: Map<Text, Herd>,
  name: Text,
  heads: Heads,
) -> Bool {
  place(after, name) == (if before.get(name)?.heads == heads { none } else { place(before, name) })
    and (every class: Class {
      count(after, name, class) == count(before, name, class) - heads.of(class)
    })
    and are_same_except(before, after, [name])
}

pub spec fn can_reclass(herds: Map<Text, Herd>, name: Text, change: ClassChange) -> Bool {
  herds.has(name) and change.count <= count(herds, name, change.was)
}

pub spec fn is_reclassed(
  before: Map<Text, Herd>,
  after: Map<Text, Herd>,
  name: Text,
  change: ClassChange,
) -> Bool {
  place(after, name) == place(before, name)
    and (every class: Class {
      count(after, name, class) == count(before, name, class) + change.net(class)
    })
    and are_same_except(before, after, [name])
}
