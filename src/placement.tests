type Name = frame | row | pixel | dark

// Three nested loops, each of which begins by changing its own variable.
fn nested() -> Changes<Name> {
  Changes.new(
    [Set.of([Name.frame]), Set.of([Name.row]), Set.of([Name.pixel]), Set()],
    [Steps { first: 0, end: 4 }, Steps { first: 1, end: 4 }, Steps { first: 2, end: 4 }],
  )
}

test "a calculation stops at the first loop that changes an input" {
  expect nested().place([:dark, :frame], [2, 1, 0])
    == Placement { left: 2, conflict: Conflict { step: 0, input: Name.frame } }

  expect nested().place([:frame, :pixel], [2, 1, 0]).left == 0
}

test "a calculation whose inputs never change leaves every loop" {
  expect nested().place([:dark], [2, 1, 0]) == Placement<Name> { left: 3, conflict: none }
  expect nested().place([], [2, 1, 0]).left == 3
  expect nested().place([:pixel], []).left == 0
}
