// Threads can share only what's behind a lock. So each slot has a lock of its own, and so do a
// queue's desk and its store. They're all *lockers* in one list, so that a program needs only one
// `with`. Nobody holds two of the locks at once.
//
// Every method takes its locker's number first, since that's what picks one from the list.

part of flatqueue

// Pool is public, so the types that its operations pass have to be. A program has no use for them.
pub type Tag = cells.Tag
pub type Ticket = heap.Ticket
pub type Arrival = heap.Arrival
pub type Request = batch.Request
pub type Answer = batch.Answer
pub type Posting = store.Posting
pub type Reply = store.Reply
pub type Found = store.Found
pub type Reservation = cells.Reservation
pub type Permit = tray.Permit
pub type Bundle = tray.Bundle
pub type Wait = desk.Wait
pub type Rest = waiters.Rest

// A key that no other queue or lease can have, in any pool. A waiter also dozes on its lease's.
type Key = tasks.Notify

// The locker that lists the others.
const directory = 0

type Listing { vacant: List<Int>, leased: Map<Key, Int> }

internal type Purpose = desk(Options) | store(Options) | slot

type Contents = vacant | listing(Listing) | desk(Desk) | store(Box<Store>) | slot(Slot)

// No combiner can see a request that's set aside.
type Mail = empty | posted(Request) | set_aside(Request) | answered(Answer)

type Slot {
  tray: Tray,
  mail: Mail = :empty,
  // The unit of work that made the latest request.
  poster: tasks.UnitId,
  // Whether a combiner has read that request, so that it may be served at any moment.
  is_read: Bool = false,
}

// `posts` goes up with the requests of all the locker's owners, so a serial number is never used
// twice.
pub port type Locker { owner: Key?, contents: Contents, posts: Int, padding: [u8; 64] }
  claim every method except [post, skip_serials, listing, desk, store, slot] {
    @posts == old @posts
  }

// The padding keeps two threads' slots out of one cache line.
fn Locker.new(take contents: Contents) -> Locker {
  Locker { owner: none, contents, posts: 0, padding: [0; 64] }
}

// The right to one locker, which goes back to the pool when this is dropped. It's made before the
// locker is taken, so a caller that's stopped in between loses no place.
unique type Lease { id: Key } cleanup return_locker(id)

// Returns a locker that's now the queue's, and its number. Fails if none is vacant.
fn rent_locker(key: Key, purpose: Purpose) -> (Lease, Int) fails PoolFull {
  lease = Lease { id: tasks.Notify.new() }
  number = Pool.begin_lease(directory, lease.id) else fail PoolFull {}
  Pool.occupy(number, key, purpose)
  (lease, number)
}

// A cleanup that's stopped runs again, and by then the locker may be someone else's. So this goes
// by the lease, and not by the locker's number.
fn return_locker(lease_id: Key) {
  number = Pool.leased_number(directory, lease_id) else return
  Pool.vacate(number)
  Pool.end_lease(directory, lease_id)
}

internal fn Locker.begin_lease(edit self, _number: Int, lease_id: Key) -> Int? {
  edit listing = @listing()
  number = try listing.vacant.pop()
  listing.leased[lease_id] = number
  number
}

internal fn Locker.leased_number(self, _number: Int, lease_id: Key) -> Int? {
  @listing().leased.get(lease_id)
}

internal fn Locker.end_lease(edit self, _number: Int, lease_id: Key) {
  edit listing = @listing()
  if listing.leased.swap_remove(lease_id) is some(number) { listing.vacant.push(number) }
}

internal fn Locker.occupy(edit self, _number: Int, key: Key, purpose: Purpose) uses tasks {
  claim if purpose is :desk(options) {
    @contents is :desk(made)
      and made.max_batches == options.max_batches
      and made.max_solo_calls == options.max_solo_calls
  }

  @owner = key
  @contents = match purpose {
    :desk(options) => :desk(Desk.new(options.max_batches, options.max_solo_calls))
    :store(options) => :store(Box.of(Store.new(options.workers)))
    :slot => :slot(Slot { tray: Tray.new(), poster: tasks.current_unit() })
  }
}

internal fn Locker.vacate(edit self, _number: Int) {
  @owner = none
  @contents = :vacant
}

internal fn Locker.belongs_to(self, _number: Int, key: Key) -> Bool { @owner == key }

// Returns once whoever has the locker's lock has let go of it.
internal fn Locker.wait_for_lock(self, _number: Int) {}

// A panic in a locker would end the process. So the methods that can begin a call take the queue's
// key, and return none if this is another pool. Those that follow can rely on the contents. The
// store also returns none if it needs the trays first, and `retry_with_trays` tells the two apart.

internal fn Locker.post(edit self, _number: Int, key: Key, request: Request) -> Bool? uses tasks {
  claim @posts == old @posts + Int(result is not none)
  claim if result is not none { @contents is :slot(slot) and slot.mail == :posted(request) }

  if @owner != key { return none }
  @posts += 1
  edit slot = @slot()
  slot.mail = :posted(request)
  slot.poster = tasks.current_unit()
  slot.is_read = false
  true
}

// Returns whether the slot's caller may nap, which it can't if it has an answer or may get an item.
internal fn Locker.step_away(edit self, _number: Int) -> Bool {
  claim old @contents is :slot(before)
    and @contents is :slot(after)
    and if result {
      before.mail is :posted(request) and match request {
        :insert(_) | :change(_, _) => after.mail == before.mail
        :remove | :withdraw(_) => not before.is_read and after.mail == :set_aside(request)
      }
    } else {
      after.mail == before.mail
    }

  edit slot = @slot()
  :posted(request) = slot.mail else return false
  if request is :insert(_) | :change(_, _) { return true }
  if slot.is_read { return false }
  slot.mail = :set_aside(request)
  true
}

// Returns whether the request was set aside, and so has to be announced again.
internal fn Locker.come_back(edit self, _number: Int) -> Bool {
  claim old @contents is :slot(before) and @contents is :slot(after) and match before.mail {
    :set_aside(request) => result and after.mail == :posted(request)
    else => after.mail == before.mail
  }

  edit slot = @slot()
  :set_aside(request) = slot.mail else return false
  slot.mail = :posted(request)
  true
}

internal fn Locker.skip_serials(edit self, _number: Int, up_to: Int) {
  claim @posts == max(old @posts, up_to)

  @posts = max(@posts, up_to)
}

internal fn Locker.last_serial(self, _number: Int) -> Int { @posts }

// Reads the request in a slot, where it stays until it's answered. The caller that announced the
// slot may have left since, so the locker could hold anything. One that has been stopped may leave
// much later, and its request mustn't take an item meanwhile.
internal fn Locker.posting(edit self, number: Int, key: Key) -> Posting? uses tasks {
  claim if @owner == key and @contents is :slot(slot) and slot.mail is :posted(request) {
    if result is some(posting) {
      posting == Posting { slot: number, serial: @posts, request }
        and slot.is_read
        and has_ended(slot.poster) returned false
    } else {
      has_ended(slot.poster) returned true
    }
  } else {
    result is none
  }

  // It changes nothing but that mark, which it never takes off.
  claim if old @contents is :slot(before) {
    @owner == old @owner
      and @contents is :slot(after)
      and identical(after, Slot { ..before, is_read: before.is_read or result is not none })
  } else {
    identical(self, old self)
  }

  if @owner != key or @contents is not :slot(_) { return none }
  serial = @posts
  edit slot = @slot()
  :posted(request) = slot.mail else return none
  if has_ended(slot.poster) { return none }
  slot.is_read = true
  Posting { slot: number, serial, request }
}

// A claim can ask about this, and not about `UnitId.has_ended`.
fn has_ended(unit: tasks.UnitId) -> Bool { unit.has_ended() }

// Does nothing if the request's caller has left.
internal fn Locker.deliver(edit self, _number: Int, reply: Reply) {
  // A reply reaches only the request that it's for.
  claim if old @contents is :slot(before) and @contents is :slot(after) {
    is_awaited = old @posts == reply.serial and before.mail is :posted(_)
    after.mail == if is_awaited { :answered(reply.answer) } else { before.mail }
  }

  if @posts == reply.serial and edit @contents is :slot(slot) and slot.mail is :posted(_) {
    slot.mail = :answered(reply.answer)
  }
}

internal fn Locker.answer(self, _number: Int) -> Answer? {
  if @slot().mail is :answered(answer) { answer } else { none }
}

internal fn Locker.open_tray(edit self, _number: Int, permit: Int, capacity: Size) {
  @slot().tray.open(permit, capacity)
}

internal fn Locker.hold(edit self, _number: Int, key: Key, item: Item) -> Bool {
  @owner == key and @slot().tray.hold(item)
}

internal fn Locker.change_held(edit self, _number: Int, key: Key, at: Size, priority: Int) -> Bool {
  @owner == key and @slot().tray.change(at, priority)
}

// The tray's caller may have left, as with `posting`.
internal fn Locker.close_tray(edit self, _number: Int, key: Key, permit: Int) -> Bundle? {
  claim if old @owner != key { result is none and identical(self, old self) }

  if @owner == key and edit @contents is :slot(slot) { slot.tray.close(permit) } else { none }
}

internal fn Locker.allow_solo_calls(
  edit self,
  _number: Int,
  key: Key,
  slot: Int,
  has_spare_calls: Bool,
) -> Size? {
  claim if result is some(allowed) {
    allowed <= 7 and Desk.allow_solo_calls(_, slot, has_spare_calls) returned allowed
  }

  if @owner == key { @desk().allow_solo_calls(slot, has_spare_calls) } else { none }
}

internal fn Locker.announce(edit self, _number: Int, slot: Int) { @desk().announce(slot) }

// What a waiting caller saw at the desk, and the batch that it has to serve, if it got the role.
internal type Sighting { beats: Size, duty: Duty? }

// `wait` is the time since this caller saw `beats_seen`.
internal fn Locker.look(
  edit self,
  _number: Int,
  slot: Int,
  beats_seen: Size,
  wait: Wait,
) -> Sighting {
  claim Desk.begin_batch.calls.size == 1
  claim any Desk.begin_batch(_, asker, _) returned duty { asker == slot and duty == result.duty }

  edit desk = @desk()
  duty = desk.begin_batch(slot, if desk.beats == beats_seen { wait } else { :none_yet })
  Sighting { beats: desk.beats, duty }
}

internal fn Locker.beats(self, _number: Int) -> Size { @desk().beats }

internal fn Locker.was_taken_over(self, _number: Int) -> Bool { @desk().was_taken_over }

internal fn Locker.begin_nap(edit self, _number: Int, slot: Int) -> Size { @desk().begin_nap(slot) }

internal fn Locker.end_nap(edit self, _number: Int, slot: Int) { @desk().end_nap(slot) }

internal fn Locker.end_batch(edit self, _number: Int, slot: Int) { @desk().end_batch(slot) }

internal fn Locker.leave(edit self, _number: Int, key: Key, slot: Int) {
  if @owner == key { @desk().leave(slot) }
}

internal fn Locker.enroll(edit self, _number: Int, slot: Int) -> Int { @store().enroll(slot) }

internal fn Locker.retire(edit self, _number: Int, key: Key, slot: Int, last_serial: Int)
    uses tasks {
  if @owner == key { @store().retire(slot, last_serial) }
}

internal fn Locker.serve(
  edit self,
  _number: Int,
  number_in_turn: Size,
  postings: [Posting],
) -> List<Reply>? uses tasks {
  // `Caller.call` counts on a refused batch changing nothing.
  claim if result is none { identical(self, old self) }

  @store().serve(number_in_turn, postings)
}

internal fn Locker.remove_solo(edit self, _number: Int, key: Key) -> Item? {
  if @owner == key { @store().remove_solo() } else { none }
}

internal fn Locker.serve_solo(edit self, _number: Int, key: Key, request: Request) -> Answer?
    uses tasks {
  if @owner == key { @store().serve_solo(request) } else { none }
}

internal fn Locker.grant_permit(
  edit self,
  _number: Int,
  key: Key,
  slot: Int,
  capacity: Size,
) -> Permit? {
  if @owner == key { @store().grant_permit(slot, capacity) } else { none }
}

internal fn Locker.permit_number(self, _number: Int, key: Key, slot: Int) -> Int? {
  if @owner == key { @store().permit_number(slot) } else { none }
}

internal fn Locker.accept(edit self, _number: Int, slot: Int, bundle: Bundle) {
  @store().accept(slot, bundle)
}

internal fn Locker.overdue_permits(self, _number: Int, key: Key) -> List<(Int, Int)>? {
  if @owner == key { @store().overdue_permits() } else { none }
}

internal fn Locker.new_recall_id(edit self, _number: Int) -> Int { @store().new_recall_id() }

internal fn Locker.begin_recall(edit self, _number: Int, id: Int) -> List<(Int, Int)> {
  @store().begin_recall(id)
}

internal fn Locker.end_recall(edit self, _number: Int, id: Int) { @store().end_recall(id) }

internal fn Locker.close(edit self, _number: Int, key: Key) -> Bool? uses tasks {
  claim if result is not none { Store.close returned true }

  if @owner == key and @store().close() { true } else { none }
}

internal fn Locker.bell(self, _number: Int) -> tasks.Notify { @store().bell() }

internal fn Locker.alerts_in_rushes(self, _number: Int) -> Size { @store().alerts_in_rushes() }

internal fn Locker.look_for_item(
  edit self,
  _number: Int,
  key: Key,
  slot: Int,
  rest: Rest?,
) -> Found? uses tasks {
  if @owner == key { @store().look_for_item(slot, rest) } else { none }
}

internal fn Locker.size(self, _number: Int, key: Key) -> Size? {
  if @owner == key { @store().size() } else { none }
}

internal fn Locker.stats(self, _number: Int, key: Key) -> Stats? {
  if @owner == key { @store().counts() } else { none }
}

fn Locker.listing(self) -> edit Listing {
  if edit @contents is :listing(listing) { listing } else { panic("this isn't the directory") }
}

fn Locker.desk(self) -> edit Desk {
  if edit @contents is :desk(desk) { desk } else { panic("this locker has no desk") }
}

fn Locker.store(self) -> edit Store {
  if edit @contents is :store(store) { store } else { panic("this locker has no store") }
}

fn Locker.slot(self) -> edit Slot {
  if edit @contents is :slot(slot) { slot } else { panic("this locker isn't a slot") }
}
