// Shares out the work that a set of moves would save, so that none of it is counted twice.
import big { Integer }

pub type LoopSize = Int where it >= 1
pub type Cost = Int where it >= 0

// A loop around an operation. `left_by` is the move that takes the operation out of it, if any.
pub data Level { size: LoopSize, left_by: Size? }

// One operation, such as a multiplication or a call. Its cost doesn't include its operands', which
// are operations of their own. `levels` begins with the outermost loop.
pub data Operation { cost: Cost, levels: List<Level> }

// The work that an operation does as the script stands.
pub spec fn work_now(cost: Cost, levels: [Level]) -> Int {
  claim result >= cost

  level = levels.last() else return cost
  work_now(cost, levels[..levels.size - 1]) * level.size
}

// The work that it still does once every move is made.
pub spec fn work_left(cost: Cost, levels: [Level]) -> Int {
  claim result >= 0
  claim if cost == 0 { result == 0 }

  level = levels.last() else return cost
  outer = work_left(cost, levels[..levels.size - 1])
  if level.left_by is none { outer * level.size } else { outer }
}

// Whether each move that spares the operation any work has a saving.
pub spec fn is_credited(savings: [Integer], cost: Cost, levels: [Level]) -> Bool {
  every level in levels {
    if level.left_by is some(move) and cost > 0 and level.size > 1 {
      move < savings.size and savings[move].value() > 0
    }
  }
}

pub spec fn total(savings: [Integer]) -> Int { savings.sum(saving => saving.value()) }

// Returns what each move saves. Where a part leaves the inner loops and the whole expression then
// leaves outer ones, the whole is credited only with what the part's move leaves undone.
pub fn share(operations: [Operation], move_count: Size) -> List<Integer> {
  claim result.size == move_count
  claim every saving in result { saving.value() >= 0 }

  // **Counted once.** The savings add up to exactly the work that goes away.
  claim total(result)
    == operations.sum(op => work_now(op.cost, op.levels) - work_left(op.cost, op.levels))

  // So the report never promises to save more work than the script does.
  claim total(result) <= operations.sum(op => work_now(op.cost, op.levels))

  // So a move that has no saving can be dropped.
  claim every operation in operations { is_credited(result, operation.cost, operation.levels) }

  var savings = List.filled(move_count, Integer.from_int(0))
  for operation in operations { credit(edit savings, operation.cost, operation.levels) }
  savings
}

// How many times the loops that it doesn't leave repeat an operation.
spec fn repeats_left(levels: [Level]) -> Int {
  claim result >= 1

  level = levels.first() else return 1
  inner = repeats_left(levels[1..])
  if level.left_by is none { level.size * inner } else { inner }
}

fn credit(edit savings: List<Integer>, cost: Cost, levels: [Level]) {
  proved require every saving in savings { saving.value() >= 0 }
  claim savings.size == (old savings).size
  claim every saving in savings { saving.value() >= 0 }
  claim total(savings) - total(old savings) == work_now(cost, levels) - work_left(cost, levels)
  claim every move, saving in savings { saving.value() >= (old savings)[move].value() }
  claim is_credited(savings, cost, levels)

  var work = Integer.from_int(cost)
  for at, level in levels {
    invariant work.value() == work_left(cost, levels[..at])
    invariant work.value() * repeats_left(levels[at..]) == cost * repeats_left(levels)

    if level.left_by is none { work = work.mul_int(level.size) }
  }

  // Put the loops back, from the outside in. What each adds is what its move saves.
  for at, level in levels {
    invariant work.value() >= cost
    invariant every move, saving in savings { saving.value() >= (old savings)[move].value() }
    invariant is_credited(savings, cost, levels[..at])
    invariant work.value() == work_now(cost, levels[..at]) * repeats_left(levels[at..])
    invariant total(savings) - total(old savings) == work.value() - work_left(cost, levels)

    move = level.left_by else continue
    savings[move] = savings[move].add(work.mul_int(level.size - 1))
    work = work.mul_int(level.size)
  }
}
