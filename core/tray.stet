// The inserts that a caller has left in its own slot, for the heap to take in bulk. Making one
// touches nothing that another core is using.
//
// They're in the queue from when they're *held* here. None may outrank the permit's floor, so the
// store can hand out anything up to that floor without looking at them.
import ./cells { Reservation }
import ./heap { Arrival, Item }

// The right to fill one tray. Its reservation's first serial number is its *number*, and a later
// permit has a higher one.
pub data Permit { floor: Int, cells: Reservation }

// What a tray had when it was closed. `changes` counts the changes of priority that were made
// there.
pub data Bundle { number: Int, items: Frozen<List<Arrival>>, changes: Size = 0 }

pub type Tray {
  number: Int,
  items: List<Arrival> = [],
  changes: Size = 0,
  // Closing the tray moves the items here. They stay, since whoever collects them may be stopped on
  // the way to the store.
  closed: Frozen<List<Arrival>>? = none,
}
  claim @closed is none or @items.is_empty()
  // A tray that's closed stays as it is, until a later permit's replaces it.
  claim every method {
    @number > old @number or (@number == old @number and (old @closed is none or self == old self))
  }

// The items that have been held under the current permit, whether or not the tray is closed.
spec fn Tray.held(self) -> [Arrival] {
  if @closed is some(items) { items[..] } else { @items }
}

pub fn Tray.new() -> Tray { Tray { number: 0 } }

// Does nothing if this permit's tray has already been closed.
pub fn Tray.open(edit self, number: Int, capacity: Size) {
  claim if number <= old @number { self == old self } else { self == Tray { number } }

  if number <= @number { return }
  self = Tray { number }

  // Each size of block that a thread allocates costs it a pool of them, so there's only one.
  @items.reserve_exact(capacity)
}

// Call `open` first. Returns false, and changes nothing, if the tray is closed.
pub fn Tray.hold(edit self, item: Item) -> Bool {
  claim result == (old @closed is none)
  claim if result {
    self == Tray { ..old self, items: @items }
      and @items == old @items + [Arrival { item, first_priority: item.priority }]
  }

  if @closed is not none { return false }
  @items.push(Arrival.of(item))
  true
}

// Returns false, and changes nothing, if the tray is closed.
pub fn Tray.change(edit self, at: Size, priority: Int) -> Bool {
  claim result == (old @closed is none) and @number == old @number and @closed == old @closed
  claim if result {
    before = (old @items)[at]
    @items == (old @items).with_item_at(at, Arrival {
      ..before,
      item: Item { ..before.item, priority },
    }) and @changes == old @changes + 1
  }

  if @closed is not none { return false }
  @items[at].item.priority = priority
  @changes += 1
  true
}

// Closes a permit's tray, even if it's yet to be opened. Returns none if a later one has replaced
// it.
pub fn Tray.close(edit self, number: Int) -> Bundle? {
  claim (result is none) == (number < old @number)
  claim if result is some(bundle) {
    bundle.number == number
      and @number == number
      and @closed is not none
      and bundle.items[..] == @held()
      and bundle.changes == @changes
  } else {
    self == old self
  }

  claim if number == old @number { @held() == (old self).held() and @changes == old @changes }
  claim if number > old @number { @held().is_empty() and @changes == 0 }

  @open(number, 0)
  if number != @number { return none }
  if @closed is none { @closed = Frozen.of(@items.take()) }
  Bundle { number, items: try @closed, changes: @changes }
}
