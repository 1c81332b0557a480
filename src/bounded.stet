// A list with room for a fixed number of items, for code that mustn't allocate.

pub data Full {}

pub type Bounded<T: Plain, n> { slots: [T; n], pub readonly size: Size = 0 } where size <= n

// The filler stands in the slots that aren't in use, and is never seen.
pub fn Bounded.new<T: Plain, n>(filler: T) -> Bounded<T, n> { Bounded { slots: [filler; n] } }

pub inline fn Bounded.items<T: Plain, n>(self) -> edit [T] { @slots[..@size] }

pub fn Bounded.push<T: Plain, n>(edit self, item: T) {
  claim fails == (old @size == n)
  claim identical(@items(), if fails { (old self).items() } else { (old self).items() + [item] })

  if @size == n { fail Full {} }
  @slots[@size] = item
  @size += 1
}

pub fn Bounded.clear<T: Plain, n>(edit self) { @size = 0 }

test "a bounded list holds as many items as it has room for" {
  var list = Bounded<Int, 2>(0)
  list.push(7)
  list.push(8)
  expect list.push(9) fails Full {}
  expect list.items() == [7, 8]
  list.clear()
  expect list.items().is_empty()
}
