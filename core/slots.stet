// The memory that callers share without a lock: a slot for each, and a word for the role.
//
// A slot holds a request, and then the answer to it. Its first word says which kind, and is written
// last. So the rest belongs to the combiner while that word names a request, and to the caller
// otherwise.
import shared_memory { Words }
import ./batch { Answer, Request }
import ./heap { Item, Ticket }

// Slots are 128 bytes apart, because processors fetch cache lines in pairs.
const stride = 16

const role_word = 0
const nappers_word = 8

// Goes up when the role is taken and when it's given up, so it's even while the role is free.
pub type Role = u64

// What a slot's first word may be. The requests come last, so that one comparison finds them.
const blank: u64 = 0
const was_inserted: u64 = 1
const was_removed: u64 = 2
const was_empty: u64 = 3
const was_changed: u64 = 4
const was_gone: u64 = 5
const to_insert: u64 = 6
const to_remove: u64 = 7
const to_change: u64 = 8

// A view of the words that `allocate` returned.
pub data Slots { words: read Words }

// Returns the memory for `count` slots, or none if `new_words` doesn't give enough.
pub fn allocate(count: Int, new_words: fn(Size) -> Words?) -> Words? {
  strides = try count.checked_add(1)
  size = try Size.of(try strides.checked_mul(stride))
  words = try new_words(size)
  if words.size < size { return none }
  words.set(role_word, 0)
  words.set(nappers_word, 0)
  words
}

pub fn Slots.role(self) -> Role { @words.get(role_word) }

// Takes the role if it was free when it was `seen`, and nobody has had it since.
pub fn Slots.take_role(self, seen: Role) -> Bool {
  // A read leaves the cache line with everyone who has it, and a failed swap doesn't.
  seen % 2 == 0 and @role() == seen and @words.compare_swap(role_word, seen, seen + 1)
}

pub fn Slots.give_up_role(self) { @words.set_soon(role_word, (@role() | 1) +% 1) }

// Returns how many callers are napping, including this one.
pub fn Slots.begin_nap(self) -> Int { Int(@words.add(nappers_word, 1)) + 1 }

pub fn Slots.end_nap(self) { _ = @words.add(nappers_word, u64.wrap(-1)) }

pub fn Slots.clear(self, slot: Int) { @words.set_soon(start_of(slot), blank) }

pub fn Slots.prefetch(self, slot: Int) { @words.prefetch(start_of(slot)) }

pub fn Slots.has_request(self, slot: Int) -> Bool { @words.get(start_of(slot)) >= to_insert }

pub inline fn Slots.post(self, slot: Int, request: Request) {
  at = start_of(slot)
  match request {
    :insert(item) => {
      @write_item(at, item)
      @words.set_soon(at, to_insert)
    }
    :remove => @words.set_soon(at, to_remove)
    :change(ticket, priority) => {
      @write_ticket(at, ticket)
      @write(at + 3, priority)
      @words.set_soon(at, to_change)
    }
  }
}

pub inline fn Slots.request_in(self, slot: Int) -> Request? {
  at = start_of(slot)
  kind = @words.get(at)
  if kind < to_insert { return none }
  if kind == to_insert { return :insert(@read_item(at)) }
  if kind == to_remove { :remove } else { :change(@read_ticket(at), @read(at + 3)) }
}

pub inline fn Slots.reply(self, slot: Int, answer: Answer) {
  at = start_of(slot)
  match answer {
    :inserted(ticket) => {
      @write_ticket(at, ticket)
      @words.set_soon(at, was_inserted)
    }
    :removed(some(item)) => {
      @write_item(at, item)
      @words.set_soon(at, was_removed)
    }
    :removed(none) => @words.set_soon(at, was_empty)
    :changed(was_found) => @words.set_soon(at, if was_found { was_changed } else { was_gone })
  }
}

pub inline fn Slots.answer_in(self, slot: Int) -> Answer? {
  at = start_of(slot)
  kind = @words.get(at)
  if kind == was_inserted { return :inserted(@read_ticket(at)) }
  if kind == was_removed { return :removed(@read_item(at)) }
  if kind == was_empty { return :removed(none) }
  if kind == was_changed or kind == was_gone { :changed(kind == was_changed) } else { none }
}

// The first stride is for the role and the count of nappers.
fn start_of(slot: Int) -> Int { (slot + 1) * stride }

fn Slots.write_item(self, at: Int, item: Item) {
  @write(at + 1, item.priority)
  @write(at + 2, item.value)
}

fn Slots.read_item(self, at: Int) -> Item { Item { priority: @read(at + 1), value: @read(at + 2) } }

fn Slots.write_ticket(self, at: Int, ticket: Ticket) {
  @write(at + 1, ticket.cell)
  @write(at + 2, ticket.serial)
}

fn Slots.read_ticket(self, at: Int) -> Ticket {
  Ticket { cell: @read(at + 1), serial: @read(at + 2) }
}

// A word holds an Int's 64 bits, so these two lose nothing.
fn Slots.write(self, at: Int, number: Int) { @words.set_soon(at, u64.wrap(number)) }
fn Slots.read(self, at: Int) -> Int { Int.wrap(@words.get(at)) }
