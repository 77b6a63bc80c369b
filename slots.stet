// How a request and its answer pass through a caller's slot.
//
// The caller puts its request there with `post`, and polls with `answer`. A combiner reads it with
// `posting`, and replaces it with the answer by `deliver`. If the caller naps in between, it calls
// `step_away` before the nap and `come_back` after it.
//
// Either side may be stopped at any step. So a request stays in the slot until it's answered, where
// the next combiner can read it again. It also has a serial number, by which the store serves it
// only once, and a late reply misses the slot's next request.

part of flatqueue

// No combiner can see a request that's set aside.
type Mail = empty | posted(Request) | set_aside(Request) | answered(Answer)

type Slot {
  tray: Tray,
  mail: Mail = :empty,
  // The unit of work that made the latest request.
  poster: tasks.UnitId,
  // Whether a combiner has read that request, so that it may be served at any moment.
  is_read: Bool = false,
}

// Returns false if this is another pool.
internal fn Locker.post(edit self, _number: Int, key: Key, request: Request) -> Bool uses tasks {
  claim @posts == old @posts + Int(result)
  claim if result { @contents is :slot(slot) and slot.mail == :posted(request) }

  if @owner != key { return false }
  @posts += 1
  edit slot = @slot()
  slot.mail = :posted(request)
  slot.poster = tasks.current_unit()
  slot.is_read = false
  true
}

// Reads the request in a slot, where it stays until it's answered. The caller that announced the
// slot may have left since, so the locker could hold anything. One that has been stopped may leave
// much later, and its request mustn't take an item meanwhile.
internal fn Locker.posting(edit self, number: Int, key: Key) -> Posting? uses tasks {
  claim if @owner == key and @contents is :slot(slot) and slot.mail is :posted(request) {
    if result is some(posting) {
      posting == Posting { slot: number, serial: @posts, request }
        and slot.is_read
        and has_ended(slot.poster) returned false
    } else {
      has_ended(slot.poster) returned true
    }
  } else {
    result is none
  }

  // It changes nothing but that mark, which it never takes off.
  claim if old @contents is :slot(before) {
    @owner == old @owner
      and @contents is :slot(after)
      and identical(after, Slot { ..before, is_read: before.is_read or result is not none })
  } else {
    identical(self, old self)
  }

  if @owner != key or @contents is not :slot(_) { return none }
  serial = @posts
  edit slot = @slot()
  :posted(request) = slot.mail else return none
  if has_ended(slot.poster) { return none }
  slot.is_read = true
  Posting { slot: number, serial, request }
}

// A claim can ask about this, and not about `UnitId.has_ended`.
fn has_ended(unit: tasks.UnitId) -> Bool { unit.has_ended() }

// Does nothing if the request's caller has left.
internal fn Locker.deliver(edit self, _number: Int, reply: Reply) {
  // A reply reaches only the request that it's for.
  claim if old @contents is :slot(before) and @contents is :slot(after) {
    is_awaited = old @posts == reply.serial and before.mail is :posted(_)
    after.mail == if is_awaited { :answered(reply.answer) } else { before.mail }
  }

  if @posts == reply.serial and edit @contents is :slot(slot) and slot.mail is :posted(_) {
    slot.mail = :answered(reply.answer)
  }
}

internal fn Locker.answer(self, _number: Int) -> Answer? {
  if @slot().mail is :answered(answer) { answer } else { none }
}

// Returns whether the slot's caller may nap, which it can't if it has an answer or may get an item.
internal fn Locker.step_away(edit self, _number: Int) -> Bool {
  claim old @contents is :slot(before)
    and @contents is :slot(after)
    and if result {
      before.mail is :posted(request) and match request {
        :insert(_) | :change(_, _) => after.mail == before.mail
        :remove | :withdraw(_) => not before.is_read and after.mail == :set_aside(request)
      }
    } else {
      after.mail == before.mail
    }

  edit slot = @slot()
  :posted(request) = slot.mail else return false
  if request is :insert(_) | :change(_, _) { return true }
  if slot.is_read { return false }
  slot.mail = :set_aside(request)
  true
}

// Returns whether the request was set aside, and so has to be announced again.
internal fn Locker.come_back(edit self, _number: Int) -> Bool {
  claim old @contents is :slot(before) and @contents is :slot(after) and match before.mail {
    :set_aside(request) => result and after.mail == :posted(request)
    else => after.mail == before.mail
  }

  edit slot = @slot()
  :set_aside(request) = slot.mail else return false
  slot.mail = :posted(request)
  true
}

// A new caller's serial numbers have to exceed any that the store has seen from one that has left.
internal fn Locker.skip_serials(edit self, _number: Int, up_to: Int) {
  claim @posts == max(old @posts, up_to)

  @posts = max(@posts, up_to)
}

internal fn Locker.last_serial(self, _number: Int) -> Int { @posts }
