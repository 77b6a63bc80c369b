// Records who the combiner is, and which slots are waiting for it. A caller is named by its slot.

pub type Desk {
  combiner: Int?,
  // The slots that have been announced, oldest first. They stay here until their batch is over, so
  // none is forgotten if the combiner is stopped.
  waiting: List<Int>,
  // How many of those are in the combiner's batch.
  in_batch: Size,
  // Goes up while the queue is busy. Waiting callers watch this, and stay away from the store.
  pub readonly beats: Size,
} where in_batch <= waiting.size

pub fn Desk.new() -> Desk { Desk { combiner: none, waiting: [], in_batch: 0, beats: 0 } }

pub fn Desk.waiting_count(self) -> Size { @waiting.size }

pub fn Desk.beat(edit self) { @beats += 1 }

// Says that a request has been posted in this slot.
pub fn Desk.announce(edit self, slot: Int) { @waiting.push(slot) }

// Makes this caller the combiner, unless there is one.
pub fn Desk.take_role(edit self, slot: Int) -> Bool {
  claim result == (old @combiner is none)
  claim @combiner == if result { slot } else { old @combiner }
  claim @waiting == old @waiting

  if @combiner is not none { return false }
  @combiner = slot
  @beats += 1
  true
}

// Begins a batch of all the slots that are waiting, and returns them.
pub fn Desk.begin_batch(edit self) -> List<Int> {
  claim result == old @waiting
  claim @waiting == old @waiting and @in_batch == result.size

  @in_batch = @waiting.size
  copy @waiting
}

// Forgets the slots that the batch has served.
pub fn Desk.end_batch(edit self) {
  claim @waiting == (old @waiting)[old @in_batch..]

  served = replace(edit @in_batch, 0)
  @waiting.remove_range(0, served)
}

// Frees the role if this caller has it. The slots of a batch that it didn't end are still waiting.
pub fn Desk.give_up_role(edit self, slot: Int) {
  claim @combiner == if old @combiner == slot { none } else { old @combiner }
  claim @waiting == old @waiting

  if @combiner != slot { return }
  @combiner = none
  @in_batch = 0
}
