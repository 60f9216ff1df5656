fn list(step: Size) -> Objects { Set.of([Object.made(step, :container)]) }

const outside: Objects = Set.of([Object.outside])

test "a list's items aren't the list, but an array's are views of it" {
  var memory = Memory.new()
  array = Set.of([Object.made(2, :array)])
  _ = memory.put(list(0), list(1))
  _ = memory.put(list(1), array)
  _ = memory.put(array, outside)
  expect memory.items(list(0)) == list(1)
  expect memory.items(array) == array
  expect memory.reach(list(0)) == list(0).union(list(1)).union(array)
}

test "what's put in an outside object becomes outside under every name, with all that it holds" {
  var memory = Memory.new()
  memory.set(:variable(0), list(0))
  memory.set(:variable(1), list(1))
  memory.set(:variable(2), list(2))
  _ = memory.put(list(0), list(1))
  expect memory.put(outside, list(0)) == list(0).union(list(1))
  expect memory.get(:variable(0)) == outside and memory.get(:variable(1)) == outside
  expect memory.get(:variable(2)) == list(2)
}

test "after a block, a variable may have any value that it had in the block or before it" {
  var memory = Memory.new()
  memory.set(:variable(0), list(0))
  memory.begin_block()
  memory.begin_block()
  memory.set(:variable(0), list(1))
  memory.set(:variable(0), list(2))
  expect memory.get(:variable(0)) == list(2)
  expect memory.end_block()
  memory.set(:variable(0), list(3))
  expect memory.end_block()
  expect memory.get(:variable(0)) == list(0).union(list(1)).union(list(2)).union(list(3))

  memory.begin_block()
  memory.set(:variable(0), list(1))
  expect not memory.end_block()
}
