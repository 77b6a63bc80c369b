// When a caller that's waiting for its answer gives up its core, and for how long.
//
// A crowd of callers that only polled would keep the combiner from getting a core. So a *busy*
// caller, which is one that calls often, naps once it has polled for a while. A nap would hardly
// keep any other out of the combiner's way, and a crowd of those would only lengthen each other's.

part of flatqueue

// A caller is busy if it makes a call for about every this many of the desk's beats.
const beats_per_busy_call = 16

// A nap is this long for each caller that's napping. Otherwise a crowd would wake so often that the
// combiner never got a core.
const nap_per_caller = 100us

// It's threads that compete for cores, and a program has at most this many. Any more nappers are
// tasks that share them, and don't make a nap longer.
const most_threads = 256

// How often a caller has been calling, which decides whether it naps.
type Pace {
  // The caller is busy if it posts its next request before the desk's beats pass this.
  busy_until: Int = 0,
  // Whether it was too late for its last nap.
  owes_nap: Bool = false,
}

// Returns how long a call that begins at these beats polls before its nap, or none if it takes no
// nap. One that's owed is taken at once, or short runs of solo calls would seldom be left alone.
fn Pace.polls_before_nap(self, beats: Size, max_polls: Size) -> Size? {
  if beats > @busy_until { none } else if @owes_nap { 0 } else { max_polls }
}

// Notes that the caller is still in a call at these beats. Only the time between its calls counts
// against it.
fn Pace.note_call_at(edit self, beats: Size) { @busy_until = beats + beats_per_busy_call }

// Solo calls don't read the beats, so each earns a call's worth. Otherwise a combiner's own beats
// would make it seem idle by the time that it next posts a request.
fn Pace.note_solo_calls(edit self, calls: Size) { @busy_until += beats_per_busy_call * calls }

// Returns false if it's too late for a nap, and then the caller's next call takes it.
fn Caller.nap_or_owe_one(edit self) -> Bool {
  has_napped = @try_to_nap()
  @pace.owes_nap = not has_napped
  if has_napped { @pace.note_call_at(Pool.beats(@desk)) }
  has_napped
}

// Another task may take this core during a nap, and keep it for any length of time. So a request
// that could be given an item is set aside until the nap is over.
fn Caller.try_to_nap(self) -> Bool {
  if not Pool.step_away(@slot) { return false }
  nap(nap_per_caller * min(Pool.begin_nap(@desk, @slot), most_threads))
  Pool.end_nap(@desk, @slot)
  if Pool.come_back(@slot) { Pool.announce(@desk, @slot) }
  true
}

// Frees this core, since the combiner is probably waiting for one. A canceled caller naps too, as
// it has to stay for its answer.
//
// From 5 s after the cancel it can't sleep, and its thousandth try would stop its task. So then it
// goes on polling.
fn nap(time: Duration) {
  as_cleanup(() => if not tasks.is_canceled() { _ = tasks.sleep(time) })
}
