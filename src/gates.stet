// Which pastures are joined by open gates. A pasture is a position in the book's list.

// The pastures on the two sides of a gate, in either order.
pub data Gate { a: Size, b: Size }

pub fn Gate.is_same_as(self, other: Gate) -> Bool {
  claim result == (min(@a, @b) == min(other.a, other.b) and max(@a, @b) == max(other.a, other.b))

  self == other or self == Gate { a: other.b, b: other.a }
}

// `group` has a label for each pasture. Cattle can walk between pastures that have the same one.
pub type Gates { pub readonly open_now: List<Gate>, pub readonly group: List<Size> }
  claim every label in @group { label < @group.size }
  claim every gate in @open_now { joins(@group, gate) }
  claim every a in 0..@group.size {
    every b in 0..@group.size { (@group[a] == @group[b]) == are_joined(@open_now, a, b) }
  }

// Whether there's a way from one pasture to the other: without the last gate, or else through it.
pub spec fn are_joined(open: [Gate], a: Int, b: Int) -> Bool {
  gate = open.last() else return a == b
  others = open[..open.size - 1]
  are_joined(others, a, b)
    or (are_joined(others, a, gate.a) and are_joined(others, gate.b, b))
    or (are_joined(others, a, gate.b) and are_joined(others, gate.a, b))
}

spec fn joins(group: [Size], gate: Gate) -> Bool {
  gate.a < group.size and gate.b < group.size and group[gate.a] == group[gate.b]
}

pub table GateError | message: Str {
  already_open      | "that gate is already open on that day"
  not_open          | "that gate isn't open on that day"
}

GateError is Shown {
  fn text(self) -> Text { @message }
}

pub fn Gates.all_closed(pasture_count: Size) -> Gates {
  claim result.group.size == pasture_count and result.open_now.is_empty()

  Gates { open_now: [], group: List.filled_by(pasture_count, pasture => pasture) }
}

pub fn Gates.is_open(self, gate: Gate) -> Bool {
  claim result == (@open_now.has(gate) or @open_now.has(Gate { a: gate.b, b: gate.a }))

  @open_now.any(other => other.is_same_as(gate))
}

fn Gates.join(edit self, gate: Gate) {
  require gate.a < @group.size, gate.b < @group.size
  claim @group.size == old @group.size and @open_now == old @open_now + [gate]

  kept = @group[gate.a]
  dropped = @group[gate.b]
  @group = @group.map(label => if label == dropped { kept } else { label })
  @open_now.push(gate)
}

pub fn Gates.open(edit self, gate: Gate) {
  require gate.a < @group.size, gate.b < @group.size
  claim @group.size == old @group.size
  claim succeeds == not (old self).is_open(gate)
  claim if succeeds { @open_now == old @open_now + [gate] } else { self == old self }

  if @is_open(gate) { fail GateError.already_open }
  @join(gate)
}

// The groups are worked out afresh, since the two sides may still be joined another way round.
pub fn Gates.close(edit self, gate: Gate) {
  claim @group.size == old @group.size
  claim succeeds == (old self).is_open(gate)
  claim if succeeds {
    @open_now == (old @open_now).filter(other => not other.is_same_as(gate))
  } else {
    self == old self
  }

  if not @is_open(gate) { fail GateError.not_open }
  still_open = @open_now.filter(other => not other.is_same_as(gate))
  var rebuilt = Gates.all_closed(@group.size)
  for other in still_open { rebuilt.join(other) }

  self = rebuilt
}

// The pastures of each group, by its label. A label that isn't in use has none.
pub fn Gates.members(self) -> List<List<Size>> {
  claim result.size == @group.size
  claim every label, members in result {
    members == range_list(0, @group.size).filter(pasture => @group[pasture] == label)
  }

  var members = List.filled(@group.size, List<Size>())
  for pasture, label in @group {
    invariant every other, listed in members {
      listed == range_list(0, pasture).filter(done => @group[done] == other)
    }

    members[label].push(pasture)
  }

  members
}

// Whether each step of `path` goes through an open gate.
pub spec fn is_walk(gates: Gates, path: [Size]) -> Bool {
  path.size > 0
    and path[0] < gates.group.size
    and every step in 1..path.size { gates.is_open(Gate { a: path[step - 1], b: path[step] }) }
}

// However many gates cattle walk through, they stay in one group.
pub proof fn walk_stays_in_group(gates: Gates, path: [Size]) {
  require is_walk(gates, path)
  claim path[path.size - 1] < gates.group.size
  claim gates.group[path[path.size - 1]] == gates.group[path[0]]

  if path.size > 1 { walk_stays_in_group(gates, path[..path.size - 1]) }
}

// Whether `path` leads from one pasture to the other through these gates.
pub spec fn is_way(open: [Gate], path: [Int], from: Int, to: Int) -> Bool {
  path.first() == from and path.last() == to and every step in 1..path.size {
    any gate in open {
      (gate.a == path[step - 1] and gate.b == path[step])
        or (gate.b == path[step - 1] and gate.a == path[step])
    }
  }
}

// Pastures count as joined only if cattle really can walk between them.
pub proof fn group_has_a_way(gates: Gates, a: Size, b: Size) {
  require a < gates.group.size, b < gates.group.size, gates.group[a] == gates.group[b]
  claim is_way(gates.open_now, way_between(gates.open_now, a, b), a, b)
}

pub spec fn way_between(open: [Gate], a: Int, b: Int) -> [Int] {
  claim if are_joined(open, a, b) { is_way(open, result, a, b) }

  gate = open.last() else return [a]
  others = open[..open.size - 1]
  if are_joined(others, a, b) {
    way_between(others, a, b)
  } else if are_joined(others, a, gate.a) and are_joined(others, gate.b, b) {
    way_between(others, a, gate.a) + way_between(others, gate.b, b)
  } else {
    way_between(others, a, gate.b) + way_between(others, gate.a, b)
  }
}
