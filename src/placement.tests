type Name = frame | row | pixel | dark

// Three nested loops, each of which begins by changing its own variable.
fn nested() -> Changes<Name> {
  Changes.new(
    [Set.of([Name.frame]), Set.of([Name.row]), Set.of([Name.pixel]), Set()],
    [Steps { first: 0, end: 4 }, Steps { first: 1, end: 4 }, Steps { first: 2, end: 4 }],
  )
}

fn no_excuse(_loop: Size, _input: Name) -> Bool { false }

test "a calculation stops at the first loop that changes an input" {
  expect nested().place([:dark, :frame], [2, 1, 0], no_excuse)
    == Placement { left: 2, conflict: Conflict { step: 0, input: Name.frame } }

  expect nested().place([:frame, :pixel], [2, 1, 0], no_excuse).left == 0
}

test "a calculation whose inputs never change leaves every loop" {
  expect nested().place([:dark], [2, 1, 0], no_excuse)
    == Placement<Name> { left: 3, conflict: none }
  expect nested().place([], [2, 1, 0], no_excuse).left == 3
  expect nested().place([:pixel], [], no_excuse).left == 0
}

test "an excuse holds for just its own loop and input" {
  expect nested().place([:pixel], [2, 1, 0], (id, _) => id == 2)
    == Placement { left: 1, conflict: Conflict { step: 2, input: Name.pixel } }

  expect nested().place([:pixel, :frame], [2, 1, 0], (_, input) => input == :pixel).left == 2
}

test "a change is the only one just in the loops that have no other" {
  changes = Changes.new(List.filled(3, Set.of([Name.dark])), [
    Steps { first: 1, end: 2 },
    Steps { first: 0, end: 2 },
    Steps { first: 1, end: 3 },
  ])
  (id, step) = (each(0..3), each(0..3))
  expect changes.is_only_change(id, step, :dark) == (id == 0 and step == 1)
  expect not changes.is_only_change(id, step, :row)
}
