// Knows who has which slot, and gathers their requests.
//
// With many callers, most slots are idle at any moment, and reading them all would cost more than
// serving the batch. So most gatherings read only the slots that were busy lately, and a *sweep*
// now and then reads them all.
import ./batch { Batch }
import ./slots { Slots }

// Sweeps are spaced so that they read about this many slots for each gathering.
const swept_per_gathering = 8

// A slot is watched if it had a request in the last sweep, or in the stretch before that.
type Attention = ignored | watched | busy

pub type Roster {
  in_use: List<Int>,
  returned: List<Int>,
  // For each slot that has ever been used.
  attention: List<Attention>,
  // The slots that aren't ignored.
  watched: List<Int>,
  gatherings_since_sweep: Int,
}

pub fn Roster.new() -> Roster {
  Roster { in_use: [], returned: [], attention: [], watched: [], gatherings_since_sweep: 0 }
}

pub fn Roster.size(self) -> Size { @in_use.size }

// Returns a slot that nobody else has. It's less than the largest size that the roster has had.
pub fn Roster.join(edit self) -> Int {
  slot = @returned.pop() else @in_use.size
  @attention.grow_to(slot + 1, :ignored)
  @in_use.push(slot)
  slot
}

pub fn Roster.leave(edit self, slot: Int) {
  @in_use.retain(other => other != slot)
  @watched.retain(other => other != slot)
  @attention[slot] = :ignored
  @returned.push(slot)
}

// Adds posted requests to the batch. They always include the one in the combiner's own slot, and no
// other is passed over more than `size / swept_per_gathering` times.
pub fn Roster.gather(edit self, slots: Slots, own_slot: Int, edit batch: Batch) {
  // Each request is in another core's cache, so this has them all on their way at once.
  for slot in @watched { slots.prefetch(slot) }

  @gatherings_since_sweep += 1
  is_sweep_due = @gatherings_since_sweep * swept_per_gathering >= @in_use.size
  if is_sweep_due or @attention[own_slot] is :ignored { return @sweep(slots, edit batch) }

  for slot in @watched {
    if slots.request_in(slot) is some(request) {
      batch.add(slot, request)
      @attention[slot] = :busy
    }
  }
}

fn Roster.sweep(edit self, slots: Slots, edit batch: Batch) {
  @gatherings_since_sweep = 0
  @watched.clear()
  for slot in @in_use {
    request = slots.request_in(slot)
    if request is some(posted) { batch.add(slot, posted) }
    if request is not none or @attention[slot] is :busy {
      @attention[slot] = :watched
      @watched.push(slot)
    } else {
      @attention[slot] = :ignored
    }
  }
}
