// How a call gets its answer: by serving a batch, or by waiting for another caller to.

part of flatqueue

// A waiting caller looks at the desk only this often, because each look holds up the combiner.
const polls_per_look = 16

// A run of solo calls beats at the desk this often. If there's a beat between two looks, then
// waiting is cheaper than moving the heap.
const solo_calls_per_beat = 8

// A nap is this long for each caller that's waiting. Otherwise a crowd would wake so often that the
// combiner never got a core.
const nap_per_caller = 100us

fn Caller.call(edit self, request: Request) -> Answer {
  own = Posting { slot: @slot, request }

  // The heap is in the last combiner's cache, and moving it costs more than serving a request. So
  // only that caller serves itself without waiting, and then its request needs no slot.
  if @was_combiner and @serve_at_once(own) is some(answer) { return answer }

  _ = in_pool(Pool.post(@slot, @key, own))
  @wait_for_answer(Pool.announce(@desk, @slot))
}

// Fetching requests from other cores costs as much as serving dozens. So the last combiner serves
// a run of its own calls alone, while the next batch fills up, and only then takes another turn.
// Returns none if another caller has taken over.
fn Caller.serve_at_once(edit self, own: Posting) -> Answer? {
  if @solo_calls_left > 0 {
    @solo_calls_left -= 1
    reply = try Pool.serve_solo(@store, @key, own)
    if @solo_calls_left % solo_calls_per_beat == 0 { Pool.beat(@desk) }
    return reply.answer
  }

  slots = try @start_turn()
  @take_turn(slots, own) else panic("a combiner didn't answer its own request")
}

fn Caller.start_turn(self) -> List<Int>? { Pool.start_turn(@desk, @key, @slot) }

// `first_sighting` is what the desk showed when the slot was announced.
fn Caller.wait_for_answer(edit self, first_sighting: Sighting) -> Answer {
  var sighting = first_sighting, polls = 0
  loop {
    is_tired = polls >= @queue.options.max_polls
    if is_tired { nap(nap_per_caller * sighting.waiting) }
    @pause()
    if Pool.reply(@slot) is some(reply) {
      @was_combiner = false
      return reply.answer
    }

    polls += 1
    if polls % polls_per_look != 0 and not is_tired { continue }

    // A busy queue gets to this request by itself, since a run of solo calls ends in a turn.
    before = replace(edit sighting, Pool.look(@desk))
    if sighting.beats == before.beats and @start_turn() is some(slots) {
      @was_combiner = true
      if @take_turn(slots, none) is some(answer) { return answer }
    }
  }
}

// Frees this core, since the combiner is probably waiting for one. A canceled caller naps too: its
// request may take effect at any moment, so it has to stay for the answer.
fn nap(time: Duration) {
  as_cleanup(() => if tasks.may_wait() { _ = tasks.sleep(time) })
}

// Passes about 200 ns without touching shared memory. A poll takes the slot's lock, so polling
// without a pause would keep the combiner out.
fn Caller.pause(edit self) {
  for _ in 0..128 { @noise = @noise *% @noise +% 1 }
}

// Serves the batch that the desk has begun, and any that follow, and gives up the role. `unposted`
// is this caller's request, if it's in no slot. Returns this caller's answer, unless an earlier
// combiner has delivered it.
fn Caller.take_turn(edit self, take first_slots: List<Int>, unposted: Posting?) -> Answer? {
  claim Pool.end_batch.calls.size <= old @queue.options.max_batches

  max_batches = @queue.options.max_batches
  var slots = first_slots, own_answer: Answer? = none, served: Size = 0
  for batch in 1..=max_batches {
    replies = @serve_batch(slots, if batch == 1 { unposted } else { none }, served + 1)
    served += Int(replies.size > 0)
    for reply in replies {
      if reply.slot == @slot { own_answer = reply.answer }
    }

    slots = Pool.end_batch(@desk, @slot, batch < max_batches) else break
  }

  @solo_calls_left = @queue.options.max_solo_calls
  own_answer
}

// The batch's slots and the store are held throughout, and a thread can't be stopped while it holds
// them. So a request is always either posted or answered, and never half served.
fn Caller.serve_batch(self, slots: [Int], unposted: Posting?, number_in_turn: Size) -> List<Reply> {
  (key, own_slot, store) = (@key, @slot, @store)
  var lockers: List<Int> = [store], postings = List<Posting>(), replies = List<Reply>()
  lockers.extend(slots)
  if unposted is some(posting) { postings.push(posting) }
  atomic Pool[..lockers] {
    for slot in slots {
      if Pool.collect(slot, key) is some(posting) { postings.push(posting) }
    }

    if postings.size > 0 {
      replies = Pool.serve(store, own_slot, number_in_turn, postings)
    }

    for reply in replies {
      if reply.slot != own_slot { Pool.deliver(reply.slot, reply) }
    }
  }

  replies
}
