// Helpers for the tests that reach inside a queue, which stand beside the part that they test:
//
// - combining.tests: batches, turns, solo calls and takeovers
// - holding.tests: inserts that are held in a caller's tray
// - leases.tests: lockers that change hands, and queues that are used in the wrong pool
// - napping.tests: naps, and callers that are too late to sleep
// - slots.tests: requests whose caller or combiner is stopped, or that cross with a close
// - waiting.tests: waiters that are stuck or stopped
//
// The tests that need only what a user can call are in tests/.

// Two callers take turns, so that every call has to wait for the role. Returns what was removed.
fn take_turns(queue: Queue, rounds: Size) -> List<Int> {
  var inserter = queue.join(), remover = queue.join()
  List.filled_by(rounds, value => {
    inserter.insert(0, value)
    remover.remove()?.value else panic("the queue can't be empty")
  })
}

type Patience = no_polls | few_polls | many_polls | endless

fn options_with(patience: Patience, max_solo_calls: u8) -> Options {
  max_polls = match patience {
    :no_polls => 0
    :few_polls => 32
    :many_polls => 5000
    :endless => Size.largest()
  }

  Options { max_polls, max_solo_calls, max_batches: 2 }
}

// A caller's steps, one at a time.

// Posts and announces a request as a waiting caller does, without waiting.
fn Caller.post(self, request: Request) {
  expect Pool.post(@slot, @key, request)
  Pool.announce(@desk, @slot)
}

// Begins a batch if the role is vacant or this caller's.
fn Caller.begin_batch(self) -> Duty? { Pool.ask_for_duty(@desk, @slot, 0, :none_yet).duty }

// Begins a batch as a caller does after a long wait, whoever has the role.
fn Caller.take_over(self) -> Duty {
  first = Pool.ask_for_duty(@desk, @slot, 0, :none_yet)
  first.duty
    else Pool.ask_for_duty(@desk, @slot, first.beats, :long).duty
    else panic("a long wait gets the role")
}

// These three are the steps of `serve_batch`, for a test that stops or stalls between them.
fn Caller.read_slots(self, duty: Duty) -> List<Posting> {
  duty.slots.filter_map(slot => Pool.posting(slot, @key))
}

fn Queue.serve(self, postings: [Posting], number_in_turn: Size = 1) -> List<Reply> {
  Pool.serve(@store, number_in_turn, postings) else panic("no tray is out")
}

fn deliver(replies: [Reply]) {
  for reply in replies { Pool.deliver(reply.slot, reply) }
}

// Takes the role, and serves a batch without delivering its replies.
fn Caller.serve_undelivered(self) -> List<Reply> {
  duty = @take_over()
  @queue.serve(@read_slots(duty), duty.number)
}

// Makes this caller post its next request.
fn Caller.forgo_solo_calls(edit self) { (@solo.was_combiner, @solo.left) = (false, 0) }

// Combiners that don't finish their batch.

// Serves a batch, and leaves as a stopped combiner does, having delivered only its last few
// replies.
fn abandon_batch(queue: Queue, deliveries: Size) {
  doomed = queue.join()
  deliver(doomed.serve_undelivered().last_items(deliveries))
}

// A stopped combiner is in its batch until its cleanup has had a turn on the core. This acts as one
// whose cleanup comes after every other task.
fn linger_in_batch(queue: Queue) {
  doomed = queue.join()
  _ = doomed.take_over()
  _ = tasks.sleep(1ms)
}
