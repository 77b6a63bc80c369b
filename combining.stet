// How a call gets its answer: by serving a batch, or by waiting for another caller to.

part of flatqueue

// A waiting caller looks at the desk only this often, because each look holds up the combiner.
const polls_per_look = 16

// A run of solo calls beats at the desk this often. If there's a beat between two looks, then
// waiting is cheaper than moving the heap.
const solo_calls_per_beat = 8

// A nap is this long for each caller that's waiting. Otherwise a crowd would wake so often that the
// combiner never got a core.
const nap_per_caller = 100us

fn Caller.call(edit self, request: Request) -> Answer {
  if @was_combiner and @serve_solo(request) is some(answer) { return answer }

  _ = in_pool(Pool.post(@slot, @key, request))
  sighting = Pool.announce(@desk, @slot)

  // The heap is in the last combiner's cache, and moving it costs more than serving a request. So
  // only that caller takes the role without waiting.
  if @was_combiner and @start_turn() is some(slots) { return @take_turn(slots) }
  @wait_for_answer(sighting)
}

// Fetching requests from other cores costs as much as serving dozens. So the last combiner serves
// a run of its own calls alone, while the next batch fills up, and only then takes another turn.
// Returns none if the run is over.
fn Caller.serve_solo(edit self, request: Request) -> Answer? {
  if @solo_calls_left == 0 { return none }
  @solo_calls_left -= 1
  answer = Pool.serve_solo(@store, @key, @slot, request)
  if answer is none {
    @was_combiner = false
  } else if @solo_calls_left % solo_calls_per_beat == 0 {
    Pool.beat(@desk)
  }

  answer
}

fn Caller.start_turn(self) -> List<Int>? { Pool.start_turn(@desk, @key, @slot) }

// `first_sighting` is what the desk showed when the slot was announced.
fn Caller.wait_for_answer(edit self, first_sighting: Sighting) -> Answer {
  var sighting = first_sighting, polls = 0
  loop {
    is_tired = polls >= @queue.options.max_polls
    if is_tired { nap(nap_per_caller * sighting.waiting) }
    @pause()
    if Pool.answer(@slot) is some(answer) {
      @was_combiner = false
      return answer
    }

    polls += 1
    if polls % polls_per_look != 0 and not is_tired { continue }

    // A busy queue gets to this request by itself, since a run of solo calls ends in a turn.
    before = replace(edit sighting, Pool.look(@desk))
    if sighting.beats == before.beats and @start_turn() is some(slots) {
      @was_combiner = true
      return @take_turn(slots)
    }
  }
}

// Frees this core, since the combiner is probably waiting for one. A canceled caller naps too: its
// request may take effect at any moment, so it has to stay for the answer.
fn nap(time: Duration) {
  as_cleanup(() => if tasks.may_wait() { _ = tasks.sleep(time) })
}

// Passes about 200 ns without touching shared memory. A poll takes the slot's lock, so polling
// without a pause would keep the combiner out.
fn Caller.pause(edit self) {
  for _ in 0..128 { @noise = @noise *% @noise +% 1 }
}

// Serves the batch that the desk has begun, and any that follow, and gives up the role. Returns
// this caller's own answer.
fn Caller.take_turn(edit self, take first_slots: List<Int>) -> Answer {
  claim Pool.end_batch.calls.size <= old @queue.options.max_batches

  max_batches = @queue.options.max_batches
  var slots = first_slots
  for batch in 1..=max_batches {
    @serve_batch(slots, batch)
    slots = Pool.end_batch(@desk, @slot, batch < max_batches) else break
  }

  @solo_calls_left = @queue.options.max_solo_calls
  Pool.answer(@slot) else panic("a combiner's request is in its batch, or in an earlier one")
}

// A caller can be stopped between any two of these steps, as by a limit on its CPU time. Then the
// next combiner repeats them all, which does no harm.
fn Caller.serve_batch(self, slots: [Int], number_in_turn: Size) {
  postings = slots.filter_map(slot => Pool.posting(slot, @key))
  for reply in Pool.serve(@store, @slot, number_in_turn, postings) {
    Pool.deliver(reply.slot, reply)
  }
}
