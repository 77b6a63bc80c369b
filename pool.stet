// Threads can share only what's behind a lock. So each slot has a lock of its own, and so do a
// queue's desk and its store. They're all *lockers* in one list, so that a program needs only one
// `with`. Nobody holds two of the locks at once.
//
// Every method takes its locker's number first, since that's what picks one from the list. Those
// that rent a locker are in leases.stet, those that post and answer a request are in slots.stet,
// and the rest are in forwarding.stet.
//
// A panic in a locker would end the process. So the methods that can begin a call take the queue's
// key, and refuse if this is another pool. Those that follow can rely on the contents. The store
// also refuses a call if it needs the trays first, and `retry_with_trays` tells the two apart.

part of flatqueue

// Pool is public, so the types that its operations pass have to be. A program has no use for them.
pub type Tag = cells.Tag
pub type Ticket = heap.Ticket
pub type Arrival = heap.Arrival
pub type Request = batch.Request
pub type Answer = batch.Answer
pub type Posting = receipts.Posting
pub type Reply = receipts.Reply
pub type Found = store.Found
pub type Reservation = cells.Reservation
pub type Permit = tray.Permit
pub type Bundle = tray.Bundle
pub type Wait = desk.Wait
pub type Rest = waiters.Rest
pub type RushGauge = rush.Gauge

// A key that no other queue or lease can have, in any pool. A waiter also dozes on its lease's.
type Key = tasks.Notify

type Contents = vacant | listing(Listing) | desk(Desk) | store(Box<Store>) | slot(Slot)

// `posts` goes up with the requests of all the locker's owners, so a serial number is never used
// twice.
pub port type Locker { owner: Key?, contents: Contents, posts: Int, padding: [u8; 64] }
  claim every method except [post, skip_serials, listing, desk, store, slot] {
    @posts == old @posts
  }

// The padding keeps two threads' slots out of one cache line.
fn Locker.new(take contents: Contents) -> Locker {
  Locker { owner: none, contents, posts: 0, padding: [0; 64] }
}

internal fn Locker.belongs_to(self, _number: Int, key: Key) -> Bool { @owner == key }

// Returns once whoever has the locker's lock has let go of it.
internal fn Locker.wait_for_lock(self, _number: Int) {}

fn Locker.listing(self) -> edit Listing {
  if edit @contents is :listing(listing) { listing } else { panic("this isn't the directory") }
}

fn Locker.desk(self) -> edit Desk {
  if edit @contents is :desk(desk) { desk } else { panic("this locker has no desk") }
}

fn Locker.store(self) -> edit Store {
  if edit @contents is :store(store) { store } else { panic("this locker has no store") }
}

fn Locker.slot(self) -> edit Slot {
  if edit @contents is :slot(slot) { slot } else { panic("this locker isn't a slot") }
}
