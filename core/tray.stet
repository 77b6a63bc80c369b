// The inserts that a caller has left in its own slot, for the heap to take in bulk. Making one
// touches nothing that another core is using.
//
// They're in the queue from when they're *held* here. None may outrank the permit's floor, so the
// store can hand out anything up to that floor without looking at them.
import ./cells { Reservation }
import ./heap { Item }

// The right to fill one tray. Its reservation's first serial number is its *number*, and a later
// permit has a higher one.
pub data Permit { floor: Int, cells: Reservation }

// What a tray had when it was closed. `changes` counts the changes of priority that were made
// there.
pub data Bundle { number: Int, items: List<Item> = [], changes: Size = 0 }

pub type Tray { is_open: Bool, bundle: Bundle }

pub fn Tray.new() -> Tray { Tray { is_open: false, bundle: Bundle { number: 0 } } }

// Does nothing if this permit's tray has already been closed.
pub fn Tray.open(edit self, number: Int) {
  if number <= @bundle.number { return }
  @is_open = true
  @bundle.number = number
  @bundle.items.clear()
  @bundle.changes = 0
}

// Returns false, and changes nothing, if the tray is closed.
pub fn Tray.hold(edit self, item: Item) -> Bool {
  if @is_open { @bundle.items.push(item) }
  @is_open
}

// Returns false, and changes nothing, if the tray is closed.
pub fn Tray.change(edit self, at: Size, priority: Int) -> Bool {
  if not @is_open { return false }
  @bundle.items[at].priority = priority
  @bundle.changes += 1
  true
}

// Closes a permit's tray, even if it's yet to be opened. Returns none if a later one has replaced
// it. The items stay here too, since whoever takes them may be stopped on the way to the store.
pub fn Tray.close(edit self, number: Int) -> Bundle? {
  @open(number)
  if number != @bundle.number { return none }
  @is_open = false
  @bundle
}
