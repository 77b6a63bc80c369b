// How a call gets its answer: by serving a batch, or by waiting for another caller to.

part of flatqueue

// The lists that a combiner works in. A caller keeps them, so that its turns don't allocate.
type Scratch { lockers: List<Int> = [], postings: List<Posting> = [], replies: List<Reply> = [] }

// A waiting caller looks at the desk only this often, because each look holds up the combiner.
const polls_per_look = 8

// A nap is this long for each caller that's waiting. Otherwise a crowd would wake so often that the
// combiner never got a core.
const nap_per_caller = 100us

fn Caller.call(edit self, request: Request) -> Answer {
  own = Posting { slot: @slot, request }

  // The heap is in the last combiner's cache, and moving it costs more than serving a request. So
  // only that caller goes straight for the role. If it gets it, its request needs no slot.
  if @was_combiner and in_pool(Pool.start_turn(@desk, @key, @slot, edit @scratch.lockers)) {
    @scratch.postings.push(own)
    return @take_turn() else panic("a combiner didn't answer its own request")
  }

  _ = in_pool(Pool.post(@slot, @key, own))
  @wait_for_answer(Pool.announce(@desk, @slot))
}

// `turns_seen` is the desk's count of turns when the slot was announced.
fn Caller.wait_for_answer(edit self, turns_seen: Size) -> Answer {
  var turns = turns_seen, polls = 0
  loop {
    @pause()
    if Pool.reply(@slot) is some(reply) {
      @was_combiner = false
      return reply.answer
    }

    polls += 1
    is_tired = polls > @queue.options.max_polls
    if polls % polls_per_look != 0 and not is_tired { continue }

    // The role is left to the last combiner, unless it has gone unused since the last look.
    sighting = Pool.look(@desk, @slot, turns, edit @scratch.lockers)
    if sighting.has_role {
      @was_combiner = true
      if @take_turn() is some(answer) { return answer }
    } else if is_tired {
      nap(nap_per_caller * sighting.waiting)
    }

    turns = sighting.turns
  }
}

// Frees this core, since the combiner is probably waiting for one. A canceled caller naps too: its
// request may take effect at any moment, so it has to stay for the answer.
fn nap(time: Duration) {
  as_cleanup(() => if tasks.may_wait() { _ = tasks.sleep(time) })
}

// Passes about 200 ns without touching shared memory. A poll takes the slot's lock, so polling
// without a pause would keep the combiner out.
fn Caller.pause(edit self) {
  for _ in 0..128 { @noise = @noise *% @noise +% 1 }
}

// Serves the batch that the desk has begun, and any that follow, and gives up the role. Returns
// this caller's answer, unless an earlier combiner has delivered it.
fn Caller.take_turn(edit self) -> Answer? {
  claim Pool.end_batch.calls.size <= old @queue.options.max_batches

  max_batches = @queue.options.max_batches
  var own_answer: Answer? = none, served: Size = 0
  for batch in 1..=max_batches {
    @serve_batch(served + 1)
    served += Int(@scratch.replies.size > 0)
    for reply in @scratch.replies {
      if reply.slot == @slot { own_answer = reply.answer }
    }

    @scratch.lockers.clear()
    @scratch.postings.clear()
    @scratch.replies.clear()
    if not Pool.end_batch(@desk, @slot, batch < max_batches, edit @scratch.lockers) { break }
  }

  own_answer
}

// The batch's slots and the store are held throughout, and a thread can't be stopped while it holds
// them. So a request is always either posted or answered, and never half served.
fn Caller.serve_batch(edit self, number_in_turn: Size) {
  (key, own_slot, store) = (@key, @slot, @queue.store)
  edit scratch = @scratch
  slot_count = scratch.lockers.size
  scratch.lockers.push(store)
  atomic Pool[..scratch.lockers] {
    for slot in scratch.lockers[..slot_count] {
      if Pool.collect(slot, key) is some(posting) { scratch.postings.push(posting) }
    }

    if scratch.postings.size > 0 {
      Pool.serve(store, number_in_turn, scratch.postings, edit scratch.replies)
    }

    for reply in scratch.replies {
      if reply.slot != own_slot { Pool.deliver(reply.slot, reply) }
    }
  }
}
