// How a call gets its answer: by serving a batch, or by waiting for another caller to.

part of flatqueue

// A waiting caller asks the desk for duty only once in this many polls, because that holds up the
// combiner. If there's a beat in between, then waiting is cheaper than moving the heap.
const polls_per_round = 16

// This many polls take about as long as a short nap.
const polls_per_long_wait = 1024

// A combiner is replaced when its calls are far apart, and such callers seldom get in each other's
// way. So while nobody is waiting, it may make this many solo calls before it posts one again.
const spare_calls = 4096

// A caller's right to serve its own calls alone, outside any batch.
type SoloCalls {
  // Whether the caller has served a batch, and since then has had answers only from takeovers. If
  // not, it needn't ask for solo calls.
  was_combiner: Bool = false,
  // How many it may make before it asks the desk again.
  left: Size = 0,
  // How many it has been allowed since the last batch that it served.
  allowed: Size = 0,
}

// A function that may wait costs more to call, so this one is inlined, and only its rare half
// waits.
inline fn Caller.call(edit self, request: Request) -> Answer {
  // It serves at most one batch, though the store may refuse that one at first.
  claim before Pool.serve { Pool.serve never returned some(_) }

  // That's the batch that its own desk has just given it, so the desk's count of a turn is true.
  claim before Caller.serve_batch(_, duty) {
    last Pool.ask_for_duty returned sighting and sighting.duty == duty
  }

  claim before Pool.serve(store, number, _) {
    store == old @store
      and Pool.end_batch never called
      and last Pool.ask_for_duty(old @desk, old @slot, _, _) returned sighting
      and sighting.duty?.number == number
  }

  // If it's given a batch, it serves that and ends it before it asks for another or returns.
  claim before Pool.ask_for_duty { not was_given_duty() }
  claim before Pool.end_batch(desk, slot) {
    desk == old @desk and slot == old @slot and Pool.serve returned some(_)
  }

  claim not was_given_duty() or Pool.end_batch called

  // It skips the batch only if the desk has allowed a solo call, and then it uses that one up.
  claim before Pool.allow_solo_calls(desk, _, slot, has_spare_calls) {
    desk == old @desk
      and slot == old @slot
      and old @solo.left == 0
      and has_spare_calls == (old @solo.allowed < 4096)
  }

  claim if old @solo.left > 0 {
    @solo.left == old @solo.left - 1 and @solo.allowed == old @solo.allowed
  } else if Pool.post called {
    @solo.left == 0
  } else {
    last Pool.allow_solo_calls returned some(allowed)
      and @solo.left == allowed - 1
      and @solo.allowed == old @solo.allowed + allowed
  }

  claim @solo.allowed >= old @solo.allowed or was_given_duty()

  // The request is handed in as it was given, and never again once it has been accepted.
  claim before Pool.hold(_, _, item) { request == :insert(item) and not was_accepted() }
  claim before Pool.change_held(_, _, _, priority) {
    request is :change(_, asked) and asked == priority and not was_accepted()
  }

  claim before Pool.remove_solo { request is :remove and not was_accepted() }
  claim before Pool.serve_solo(_, _, asked) { asked == request and not was_accepted() }
  claim before Pool.post(_, _, asked) { asked == request and not was_accepted() }

  // It lets go of its core only in a nap, while its slot can't be given an item.
  claim never uses tasks except [nap, Pool]
  claim before nap {
    last Pool.step_away(old @slot) returned true and Pool.come_back never called
  }

  // However many other callers there are, that's for 26 ms in all at most.
  claim before nap(time) { time <= 26ms and nap never called }

  // The answer is the one that it was given there.
  claim match result {
    :inserted(ticket) => Caller.hold returned some(ticket)
    :refused | :withdrawn(_) => false
    :removed(item) => item is not none and Pool.remove_solo returned item
    :changed(was_found) => was_found and Pool.change_held returned true
  }
    or Pool.serve_solo returned some(result)
    or Pool.answer(old @slot) returned some(result)

  if @solo.left == 0 and not @ask_for_solo_calls() { return @post_and_wait(request) }
  @solo.left -= 1
  match request {
    :insert(item) => if @hold(item) is some(ticket) { return :inserted(ticket) }
    :change(ticket, priority) => if @change_held(ticket, priority) { return :changed(true) }
    :remove => if Pool.remove_solo(@store, @key) is some(item) { return :removed(item) }
    :withdraw(ticket) => @hand_in_tray_if_it_has(ticket)
  }

  Pool.serve_solo(@store, @key, request) else @retry_solo(request)
}

spec fn was_given_duty() -> Bool {
  any Pool.ask_for_duty returned sighting { sighting.duty is not none }
}

spec fn was_accepted() -> Bool {
  Pool.hold returned true
    or Pool.change_held returned true
    or Pool.remove_solo returned some(_)
    or Pool.serve_solo returned some(_)
    or Pool.post called
}

// Fetching requests from other cores costs as much as serving dozens. So the combiner serves a run
// of its own calls alone, while the next batch fills up.
fn Caller.ask_for_solo_calls(edit self) -> Bool {
  if not @solo.was_combiner { return false }
  has_spare_calls = @solo.allowed < spare_calls
  @solo.left = in_pool(Pool.allow_solo_calls(@desk, @key, @slot, has_spare_calls))
  @solo.allowed += @solo.left
  @pace.note_solo_calls(@solo.left)
  @solo.left > 0
}

fn Caller.retry_solo(self, request: Request) -> Answer {
  retry_with_trays(@store, @key, () => Pool.serve_solo(@store, @key, request))
}

fn Caller.post_and_wait(edit self, request: Request) -> Answer {
  if request is :change(ticket, _) | :withdraw(ticket) { @hand_in_tray_if_it_has(ticket) }
  if not Pool.post(@slot, @key, request) { panic(wrong_pool) }
  Pool.announce(@desk, @slot)
  match @await_answer_or_duty() {
    :answer(answer) => {
      // A takeover shows that calls are far apart, so this caller keeps its spare ones. Otherwise
      // it would have to post again, and each post would cut short the others' spare calls.
      @solo.was_combiner = @solo.was_combiner and Pool.was_taken_over(@desk)
      answer
    }
    :duty(duty) => {
      @solo.was_combiner = true
      @solo.allowed = 0
      @serve_batch(duty)
      Pool.answer(@slot) else panic("a combiner's request is in its batch, or in an earlier one")
    }
  }
}

type Outcome = answer(Answer) | duty(Duty)

// Waits in rounds, with a nap between two of them if this caller is busy. There's only one, since a
// removal that kept setting its request aside might never be served.
fn Caller.await_answer_or_duty(edit self) -> Outcome {
  claim (result is :duty(_)) == was_given_duty()
  claim if result is :duty(duty) {
    last Pool.ask_for_duty(old @desk, old @slot, _, _) returned sighting and sighting.duty == duty
  }

  first = Pool.ask_for_duty(@desk, @slot, 0, :none_yet)
  polls_before_nap = @pace.polls_before_nap(first.beats, @queue.options.max_polls)
  @pace.note_call_at(first.beats)
  if first.duty is some(duty) { return :duty(duty) }

  var silence = Silence { beats: first.beats }
  if polls_before_nap is some(polls) {
    for _ in 0..polls.ceil_div(polls_per_round) {
      if @wait_a_round(edit silence) is some(outcome) { return outcome }
    }

    if @nap_or_owe_one() and @wait_a_round(edit silence, has_napped: true) is some(outcome) {
      return outcome
    }
  }

  loop {
    if @wait_a_round(edit silence) is some(outcome) { return outcome }
  }
}

// Polls for the answer, and then asks the desk for duty. A nap is a long wait already, so after one
// it polls only once.
fn Caller.wait_a_round(edit self, edit silence: Silence, has_napped: Bool = false) -> Outcome? {
  (polls, wait) = if has_napped { (1, Wait.long) } else { (polls_per_round, silence.wait()) }
  if @poll(polls) is some(answer) { return :answer(answer) }

  sighting = Pool.ask_for_duty(@desk, @slot, silence.beats, wait)
  silence.note(sighting.beats, polls)

  // The combiner may only seem silent because it's in a long call of the store.
  if silence.polls > 0 { Pool.wait_for_lock(@store) }
  @pace.note_call_at(sighting.beats)
  :duty(try sighting.duty)
}

// How long the combiner has been silent: the beats that a waiting caller last saw at the desk, and
// how many times it has polled since they changed.
type Silence { beats: Size, polls: Size = 0 }

fn Silence.note(edit self, beats: Size, new_polls: Size) {
  @polls = if beats == @beats { @polls + new_polls } else { 0 }
  @beats = beats
}

fn Silence.wait(self) -> Wait {
  if @polls >= polls_per_long_wait { :long } else if @polls > 0 { :short } else { :none_yet }
}

fn Caller.poll(edit self, times: Size) -> Answer? {
  for _ in 0..times {
    @pause()
    if Pool.answer(@slot) is some(answer) { return answer }
  }

  none
}

// Passes about 200 ns without touching shared memory. A poll takes the slot's lock, so polling
// without a pause would keep the combiner out.
fn Caller.pause(edit self) {
  for _ in 0..128 { @noise = @noise *% @noise +% 1 }
}

// A caller can be stopped between any two of these steps, as by a limit on its CPU time, or lose
// its core. Then another takes over and repeats them all, which does no harm.
fn Caller.serve_batch(self, duty: Duty) {
  // Every slot in the batch is read, and every reply is delivered, before the desk forgets them.
  claim before Pool.serve(_, _, postings) {
    Pool.posting.calls.map(call => call.args.number) == duty.slots
      and every Pool.posting returned found {
        if found is some(posting) { postings.has(posting) }
      }
  }

  claim before Pool.end_batch {
    last Pool.serve returned some(replies)
      and every reply in replies { Pool.deliver(reply.slot, reply) called }
  }

  postings = duty.slots.filter_map(slot => Pool.posting(slot, @key))
  replies = Pool.serve(@store, duty.number, postings)
    else retry_with_trays(@store, @key, () => Pool.serve(@store, duty.number, postings))
  for reply in replies { Pool.deliver(reply.slot, reply) }
  Pool.end_batch(@desk, @slot)
}
