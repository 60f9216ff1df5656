// Says how to get from a value to something that's in it, or that comes out of it.

pub type Hop =
  | item    // take one of its items
  | called  // call it, and take the result

// The parts of a value that one step of a script can put somewhere else.
pub table Part   | hops: List<Hop> {
  whole          | []
  item           | [:item]
  item_of_item   | [:item, :item]
  result         | [:called]
  item_of_result | [:called, :item]
}

// If it's cut short, any more hops may follow, or none.
pub data Trail { hops: List<Hop>, is_cut_short: Bool = false }

// A loop may nest a value without end, so a longer trail is cut short.
const most_hops = 4

pub fn Trail.to(part: Part) -> Trail { Trail { hops: part.hops } }

pub fn Trail.needs_call(self) -> Bool { @hops.has(:called) }

// Whether it may lead to the value that it starts from.
pub fn Trail.may_be_whole(self) -> Bool { @hops.is_empty() }

// Where the trail leads once the part `from` has become the part `to` of another value. It's none
// unless the trail may go through `from`.
pub fn Trail.reroot(self, from: Part, to: Part) -> Trail? {
  shared = min(@hops.size, from.hops.size)
  if @hops[..shared] != from.hops[..shared] { return none }
  if shared < from.hops.size and not @is_cut_short { return none }

  var hops = to.hops + @hops[shared..]
  is_cut_short = @is_cut_short or hops.size > most_hops
  hops.truncate(most_hops)
  Trail { hops, is_cut_short }
}

test "a trail only follows the part that it goes through" {
  expect Trail.to(:item_of_result).reroot(:result, :whole) == Trail.to(:item)
  expect Trail.to(:whole).reroot(:item, :item) is none
  expect Trail.to(:result).reroot(:item, :item) is none
}

test "a long trail is cut short, and may then go through any part that continues it" {
  expect Trail { hops: [:item, :item, :item, :item] }.reroot(:whole, :result)
    == Trail { hops: [:called, :item, :item, :item], is_cut_short: true }

  expect Trail { hops: [:item], is_cut_short: true }.reroot(:item_of_item, :whole)
    == Trail { hops: [], is_cut_short: true }
}
