// A *rush* is when items come too fast to wake one sleeper on each core for each of them.
//
// When one begins, all of the sleepers are woken at once. A crowd of them then dozes for as long as
// it goes on. If they went back to sleep, each item would have hundreds of cores to wake, and more
// would be asleep by the next.

// Waking a core for one sleeper costs many times what a further one there does. So a rush begins
// when the wakes that have been made that way, and those that the items need, add up to this many.
const wakes_that_begin_a_rush = 200

// It goes on while this many are dozing, and this many items come in each doze.
const fewest_dozers = 200
const fewest_items_per_doze = 4

// `lookouts` counts the sleepers that have lately been woken one to a core.
pub fn is_beginning(items: Size, lookouts: Size) -> Bool {
  items + lookouts >= wakes_that_begin_a_rush
}

// Tells whether a rush is going on. A waiter compares the queue's gauge with a copy from before its
// doze.
pub type Gauge { items_for_a_crowd: Size }

pub fn Gauge.new() -> Gauge { Gauge { items_for_a_crowd: 0 } }

// Notes that there's an item for the waiters, of which this many are dozing.
pub fn Gauge.note_item(edit self, dozers: Size) {
  if dozers >= fewest_dozers { @items_for_a_crowd += 1 }
}

pub fn Gauge.shows_rush_since(self, before_doze: Gauge) -> Bool {
  @items_for_a_crowd - before_doze.items_for_a_crowd >= fewest_items_per_doze
}
