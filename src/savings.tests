fn shares(operations: [Operation], move_count: Size) -> List<Text> {
  share(operations, move_count).map(saving => saving.decimal())
}

fn level(size: LoopSize, left_by: Size?) -> Level { Level { size, left_by } }

test "a part that goes farther than its expression keeps its own saving" {
  part = Operation { cost: 1000, levels: [level(10, 1), level(20, 1)] }
  whole = Operation { cost: 1, levels: [level(10, none), level(20, 0)] }
  expect shares([part, whole], 2) == ["190", "199000"]
}

test "an expression is credited with what its part's move leaves undone" {
  part = Operation { cost: 1, levels: [level(10, 0), level(5, none), level(20, 1)] }
  expect shares([part], 2) == ["45", "950"]
}

test "a loop of one pass saves nothing, and huge loops don't overflow" {
  expect shares([Operation { cost: 7, levels: [level(1, 0)] }], 1) == ["0"]

  huge = level(1_000_000_000_000_000_000, 0)
  expect shares([Operation { cost: 1, levels: [huge, huge, huge] }], 1) == ["9".repeat(54)]
}
