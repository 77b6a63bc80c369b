// Decides who the combiner is, and when it has to serve the slots that are waiting. A caller is
// named by its slot.
//
// A combiner keeps its role from one call to the next, since the heap is in its core's cache. That
// time is its *turn*. It may never call again, or be stopped partway through a batch, so anyone can
// take over if the queue goes quiet.

pub type Limit = Int where it >= 1

// A caller comes back to the desk after this many solo calls, in case it has been replaced.
const solo_calls_at_a_time = 7

// A combiner shows that it's still busy once in this many solo calls. With fewer, one whose calls
// are a microsecond apart would seem busy, and everyone else would nap while it worked.
const solo_calls_per_beat = 32

type Role =
  | vacant
  // Vacant too, but this caller has just had a whole turn, and someone else should have the next.
  | handed_over(Int)
  | between_batches(Int)
  | in_batch(Int)

pub type Desk {
  pub readonly max_batches: Limit,
  pub readonly max_solo_calls: Size,
  role: Role,
  // The slots that have been announced, oldest first. They stay here until their batch is over, so
  // none is forgotten if the combiner is stopped.
  waiting: List<Int>,
  // How many of those are in the combiner's batch.
  in_batch: Size,
  batches_in_turn: Size,
  // How many more solo calls the combiner may be allowed before its next batch.
  solo_calls_left: Size,
  napping: Set<Int>,
  // Goes up while the combiner is busy. Waiting callers watch this, and stay away from the store.
  pub readonly beats: Size,
  solo_calls_since_beat: Size,
  // Whether the latest batch's combiner had just taken the role from an idle one.
  pub readonly was_taken_over: Bool,
} where in_batch <= waiting.size
  claim @batches_in_turn <= @max_batches
  claim @solo_calls_left <= max(@max_solo_calls, 1)
  claim every method {
    @max_batches == old @max_batches and @max_solo_calls == old @max_solo_calls
  }
  // Nothing else restarts the count of a turn, or drops a waiting slot.
  claim every method except [begin_batch] { @batches_in_turn == old @batches_in_turn }
  claim every method except [end_batch] { (old @waiting).is_prefix_of(@waiting) }

// How long a caller has waited, without a beat, for the role.
pub type Wait = none_yet | short | long

// A batch to serve. `number` is its place in the turn, counting from 1.
pub data Duty { slots: List<Int>, number: Size }

pub fn Desk.new(max_batches: Limit, max_solo_calls: Size) -> Desk {
  Desk {
    max_batches,
    max_solo_calls,
    role: :vacant,
    waiting: [],
    in_batch: 0,
    batches_in_turn: 0,
    solo_calls_left: 0,
    napping: Set(),
    beats: 0,
    solo_calls_since_beat: 0,
    was_taken_over: false,
  }
}

// Returns how many callers are napping, including this one.
pub fn Desk.begin_nap(edit self, slot: Int) -> Size {
  @napping.add(slot)
  @napping.size
}

pub fn Desk.end_nap(edit self, slot: Int) { _ = @napping.swap_remove(slot) }

// Says that a request has been posted in this slot.
pub fn Desk.announce(edit self, slot: Int) {
  claim @waiting == old @waiting + [slot]

  @waiting.push(slot)
}

// Returns how many calls this caller may serve alone before it asks again. For the combiner, that's
// 0 if a batch is due. Anyone else needs spare calls, and gets 0 if someone is waiting.
pub fn Desk.allow_solo_calls(edit self, slot: Int, has_spare_calls: Bool = false) -> Size {
  claim @role == old @role and @waiting == old @waiting and @batches_in_turn == old @batches_in_turn

  // These are all that a caller can finish alone if it's replaced just after this.
  claim result <= 7
  claim if @role != :between_batches(slot) and result > 0 {
    has_spare_calls and @waiting.is_empty()
  }

  // While someone is waiting, the combiner's solo calls come out of what its last batch earned.
  claim if not @waiting.is_empty() { @solo_calls_left == old @solo_calls_left - result }

  if @role != :between_batches(slot) {
    return if has_spare_calls and @waiting.is_empty() {
      min(@max_solo_calls, solo_calls_at_a_time)
    } else {
      0
    }
  }

  if @solo_calls_left == 0 and @waiting.is_empty() { @solo_calls_left = max(@max_solo_calls, 1) }

  allowed = min(@solo_calls_left, solo_calls_at_a_time)
  @solo_calls_left -= allowed
  @solo_calls_since_beat += allowed
  if @solo_calls_since_beat >= solo_calls_per_beat {
    @solo_calls_since_beat -= solo_calls_per_beat
    @beats += 1
  }

  allowed
}

// Begins a batch of all the slots that are waiting, if this caller is the combiner or may take
// over. A combiner whose turn is up hands over its role instead.
pub fn Desk.begin_batch(edit self, slot: Int, wait: Wait) -> Duty? {
  spec was_combiner = old @role == :between_batches(slot)

  // Nobody is forgotten, and there's one batch at a time, unless the last has stalled.
  claim @waiting == old @waiting and @max_batches == old @max_batches
  claim if result is some(duty) {
    (old @role is not :in_batch(_) or wait is :long)
      and @role == :in_batch(slot)
      and duty.slots == @waiting
      and @in_batch == @waiting.size
      and duty.number == @batches_in_turn
      and 1 <= duty.number <= @max_batches
  }

  // A turn is counted, and is handed over at its limit.
  claim if result is none { @batches_in_turn == old @batches_in_turn }
  claim if was_combiner and old @batches_in_turn < @max_batches {
    result is not none and @batches_in_turn == old @batches_in_turn + 1
  }

  claim if was_combiner and old @batches_in_turn == @max_batches {
    @waiting.all(other => other == slot) or (result is none and @role == :handed_over(slot))
  }

  claim if old @role == :handed_over(slot) and wait is not :long { result is none }
  claim if not was_combiner and result is none { @role == old @role }

  // Nobody can keep a caller from the role for long, whatever they were doing when they went quiet.
  claim if wait is :long and not was_combiner { result is not none }

  if not may_serve(@role, slot, wait) { return none }

  is_same_turn = @role == :between_batches(slot)
  has_batches_left = is_same_turn and @batches_in_turn < @max_batches
  if is_same_turn and not has_batches_left and @waiting.any(other => other != slot) {
    @role = :handed_over(slot)
    return none
  }

  @was_taken_over = @role is :between_batches(_) and not is_same_turn
  @role = :in_batch(slot)
  @batches_in_turn = if has_batches_left { @batches_in_turn + 1 } else { 1 }
  @in_batch = @waiting.size
  @beats += 1
  Duty { slots: copy @waiting, number: @batches_in_turn }
}

fn may_serve(role: Role, slot: Int, wait: Wait) -> Bool {
  match role {
    :vacant => true
    // The others may all be waiting for a core. They mustn't hold up the queue for long.
    :handed_over(last) => slot != last or wait is :long
    :between_batches(combiner) => slot == combiner or wait is not :none_yet
    // It does no harm if that batch goes on after all, since no request is served twice.
    :in_batch(_) => wait is :long
  }
}

// Forgets the slots that this caller's batch has served. Does nothing if it has been replaced.
pub fn Desk.end_batch(edit self, slot: Int) {
  claim if old @role == :in_batch(slot) {
    @waiting == (old @waiting)[old @in_batch..]
      and @role == :between_batches(slot)
      and @solo_calls_left == @max_solo_calls
  } else {
    identical(self, old self)
  }

  if @role != :in_batch(slot) { return }
  served = replace(edit @in_batch, 0)
  @waiting.remove_range(0, served)
  @role = :between_batches(slot)
  @solo_calls_left = @max_solo_calls
  @beats += 1
}

// Frees the role if this caller has it. The slots of a batch that it didn't end are still waiting.
pub fn Desk.give_up_role(edit self, slot: Int) {
  claim @waiting == old @waiting
  claim if old @role is :in_batch(combiner) {
    @role == if combiner == slot { :vacant } else { old @role }
  }

  match @role {
    :vacant => {}
    :handed_over(caller) | :between_batches(caller) | :in_batch(caller) => if caller == slot {
      @role = :vacant
      @in_batch = 0
    }
  }
}

// Forgets a caller that's leaving, which may have been stopped during a nap.
pub fn Desk.leave(edit self, slot: Int) {
  claim @waiting == old @waiting
  claim if old @role is :in_batch(combiner) {
    @role == if combiner == slot { :vacant } else { old @role }
  }

  @end_nap(slot)
  @give_up_role(slot)
}
