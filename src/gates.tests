fn Gates.joined_to(self, pasture: Size) -> List<Size> { @members()[@group[pasture]] }

test "open gates join pastures in a chain, and closing one cuts it" {
  var gates = Gates.all_closed(4)
  gates.open(Gate { a: 0, b: 1 })
  gates.open(Gate { a: 2, b: 1 })
  expect gates.joined_to(0) == [0, 1, 2] and gates.joined_to(3) == [3]

  gates.close(Gate { a: 1, b: 0 })
  expect gates.joined_to(0) == [0] and gates.joined_to(1) == [1, 2]
}

test "closing one gate of a ring leaves the way round open" {
  var gates = Gates.all_closed(3)
  for a in 0..3 { gates.open(Gate { a, b: (a + 1) % 3 }) }
  gates.close(Gate { a: 0, b: 1 })
  expect gates.joined_to(0) == [0, 1, 2]
}

test "a gate can't be opened twice, or closed when it isn't open" {
  var gates = Gates.all_closed(3)
  gates.open(Gate { a: 0, b: 1 })
  gates.open(Gate { a: 1, b: 2 })
  expect gates.open(Gate { a: 1, b: 0 }) fails :already_open
  expect gates.close(Gate { a: 0, b: 2 }) fails :not_open
}
