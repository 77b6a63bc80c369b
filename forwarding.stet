// The pool's methods that pass a call on to the tray, the desk or the store in a locker.

part of flatqueue

// To a slot's tray.

internal fn Locker.open_tray(edit self, _number: Int, permit: Int, capacity: Size) {
  @slot().tray.open(permit, capacity)
}

internal fn Locker.hold(edit self, _number: Int, key: Key, item: Item) -> Bool {
  @owner == key and @slot().tray.hold(item)
}

internal fn Locker.change_held(edit self, _number: Int, key: Key, at: Size, priority: Int) -> Bool {
  @owner == key and @slot().tray.change(at, priority)
}

// The tray's caller may have left, so the locker could hold anything.
internal fn Locker.close_tray(edit self, _number: Int, key: Key, permit: Int) -> Bundle? {
  claim if old @owner != key { result is none and identical(self, old self) }

  if @owner == key and edit @contents is :slot(slot) { slot.tray.close(permit) } else { none }
}

// To the desk.

internal fn Locker.allow_solo_calls(
  edit self,
  _number: Int,
  key: Key,
  slot: Int,
  has_spare_calls: Bool,
) -> Size? {
  claim if result is some(allowed) {
    allowed <= 7 and Desk.allow_solo_calls(_, slot, has_spare_calls) returned allowed
  }

  if @owner == key { @desk().allow_solo_calls(slot, has_spare_calls) } else { none }
}

internal fn Locker.announce(edit self, _number: Int, slot: Int) { @desk().announce(slot) }

// What a waiting caller saw at the desk, and the batch that it has to serve, if it got the role.
internal type Sighting { beats: Size, duty: Duty? }

// `wait` is the time since this caller saw `beats_seen`.
internal fn Locker.ask_for_duty(
  edit self,
  _number: Int,
  slot: Int,
  beats_seen: Size,
  wait: Wait,
) -> Sighting {
  claim Desk.begin_batch.calls.size == 1
  claim any Desk.begin_batch(_, asker, _) returned duty { asker == slot and duty == result.duty }

  edit desk = @desk()
  duty = desk.begin_batch(slot, if desk.beats == beats_seen { wait } else { :none_yet })
  Sighting { beats: desk.beats, duty }
}

internal fn Locker.beats(self, _number: Int) -> Size { @desk().beats }

internal fn Locker.was_taken_over(self, _number: Int) -> Bool { @desk().was_taken_over }

internal fn Locker.begin_nap(edit self, _number: Int, slot: Int) -> Size { @desk().begin_nap(slot) }

internal fn Locker.end_nap(edit self, _number: Int, slot: Int) { @desk().end_nap(slot) }

internal fn Locker.end_batch(edit self, _number: Int, slot: Int) { @desk().end_batch(slot) }

internal fn Locker.give_up_role(edit self, _number: Int, slot: Int) { @desk().give_up_role(slot) }

internal fn Locker.leave(edit self, _number: Int, key: Key, slot: Int) {
  if @owner == key { @desk().leave(slot) }
}

// To the store.

internal fn Locker.enroll(edit self, _number: Int, slot: Int) -> Int { @store().enroll(slot) }

internal fn Locker.retire(edit self, _number: Int, key: Key, slot: Int, last_serial: Int)
    uses tasks {
  if @owner == key { @store().retire(slot, last_serial) }
}

internal fn Locker.serve(
  edit self,
  _number: Int,
  number_in_turn: Size,
  postings: [Posting],
) -> List<Reply>? uses tasks {
  // `Caller.call` counts on a refused batch changing nothing.
  claim if result is none { identical(self, old self) }

  @store().serve(number_in_turn, postings)
}

internal fn Locker.remove_solo(edit self, _number: Int, key: Key) -> Item? {
  if @owner == key { @store().remove_solo() } else { none }
}

internal fn Locker.serve_solo(edit self, _number: Int, key: Key, request: Request) -> Answer?
    uses tasks {
  if @owner == key { @store().serve_solo(request) } else { none }
}

internal fn Locker.grant_permit(
  edit self,
  _number: Int,
  key: Key,
  slot: Int,
  capacity: Size,
) -> Permit? {
  if @owner == key { @store().grant_permit(slot, capacity) } else { none }
}

internal fn Locker.permit_number(self, _number: Int, key: Key, slot: Int) -> Int? {
  if @owner == key { @store().permit_number(slot) } else { none }
}

internal fn Locker.accept(edit self, _number: Int, slot: Int, bundle: Bundle) {
  @store().accept(slot, bundle)
}

internal fn Locker.overdue_permits(self, _number: Int, key: Key) -> List<(Int, Int)>? {
  if @owner == key { @store().overdue_permits() } else { none }
}

internal fn Locker.new_recall_id(edit self, _number: Int) -> Int { @store().new_recall_id() }

internal fn Locker.begin_recall(edit self, _number: Int, id: Int) -> List<(Int, Int)> {
  @store().begin_recall(id)
}

internal fn Locker.end_recall(edit self, _number: Int, id: Int) { @store().end_recall(id) }

// It has nothing to return, but it may refuse like the store's other calls.
internal fn Locker.close(edit self, _number: Int, key: Key) -> ()? uses tasks {
  claim if result is not none { Store.close returned true }

  if @owner == key and @store().close() { some(()) } else { none }
}

internal fn Locker.signal(self, _number: Int) -> tasks.Notify { @store().signal() }

internal fn Locker.rush_gauge(self, _number: Int) -> RushGauge { @store().rush_gauge() }

internal fn Locker.look_for_item(
  edit self,
  _number: Int,
  key: Key,
  slot: Int,
  rest: Rest?,
) -> Found? uses tasks {
  if @owner == key { @store().look_for_item(slot, rest) } else { none }
}

internal fn Locker.size(self, _number: Int, key: Key) -> Size? {
  if @owner == key { @store().size() } else { none }
}

internal fn Locker.stats(self, _number: Int, key: Key) -> Stats? {
  if @owner == key { @store().stats() } else { none }
}
