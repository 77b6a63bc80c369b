// Records which of a heap's entries still count. Each entry has a *cell*, which is only a few bits,
// so a million of them fit in a core's cache.
//
// Nothing records where an entry is. To change an item's priority, the heap adds a second entry and
// marks the first one's cell as *stale*. It drops a stale entry when it next comes across it.
//
// So an item's priority can't be read from its entry. It's in its ticket, unless it has changed.

part proofs/cells

import ./heap { Arrival, Item, Ticket }
import ./model { Model }
import ./revisions { Revisions }
import ./sifting { Entry }

// Cells are given out and reused a page at a time.
pub const cells_per_page = 64

const moves_swept_per_move = 3

// Names one use of a cell. Cells are reused, but serial numbers never are.
pub data Tag { cell: Size, serial: Int }

// The cell and the priority that an item has had since its latest change.
type Move { tag: Tag, priority: Int }

// Cells that are set aside for inserts that the heap hasn't seen yet.
pub data Reservation { first_serial: Int, pages: List<Size> }

pub fn Reservation.tag(self, index: Size) -> Tag {
  claim @has(result) and result.serial == @first_serial + index

  cell = @pages[index / cells_per_page] * cells_per_page + index % cells_per_page
  Tag { cell, serial: @first_serial + index }
}

pub fn Reservation.index_of(self, tag: Tag) -> Size? {
  claim if @first_serial <= tag.serial < @end() {
    result == tag.serial - @first_serial
  } else {
    result is none
  }

  index = tag.serial - @first_serial
  if 0 <= index < @pages.size * cells_per_page { index } else { none }
}

// The first four lists have an item for each page. They're apart because only `live` is busy.
pub type Cells {
  // A bit for each cell. It's set from when the page is opened.
  live: List<u64> = [],
  stale_counts: List<u8> = [],
  first_serials: List<Int> = [],
  reserved: List<Bool> = [],
  vacant_pages: List<Size> = [],
  next_serial: Int = 1,
  // The tag that `issue` returns next, unless it would be the first of a page.
  next: Tag = Tag { cell: 0, serial: 0 },
  // For each item that has changed in the heap, by the serial number of its first tag.
  moves: Map<Int, Move> = Map(),
  next_to_sweep: Size = 0,
  revisions: Revisions,
  pub readonly stale_count: Size = 0,
  // The rest are only for proofs.
  pub readonly model: ProofOnly<Model> = proof_only(Model {}),
  // Those that haven't ended, by their first serial numbers.
  pub readonly reservations: ProofOnly<SpecMap<Int, Reservation>> = proof_only(SpecMap()),
  // The tags that have been given out, and are waiting for their entries.
  pub readonly blanks: ProofOnly<List<Tag>> = proof_only([]),
  uses: ProofOnly<SpecMap<Size, Use>> = proof_only(SpecMap()),
  stale_cells: ProofOnly<List<SpecSet<Size>>> = proof_only([]),
  // The serial numbers of the cells whose entries have left or gone stale.
  retired: ProofOnly<SpecSet<Int>> = proof_only(SpecSet()),
}

pub fn Cells.new() -> Cells {
  claim result.is_sound() and result.blanks.is_empty() and result.reservations.is_empty()
  claim identical(result.model, Model {}) and result.stale_count == 0
  claim every entry: Entry { result.state_of(entry) is none }

  Cells { revisions: Revisions.new() }
}

// Returns the tag of a live cell that nothing else has.
pub fn Cells.issue(edit self) -> Tag {
  proved require @is_sound() and @blanks.is_empty()
  claim @is_sound() and @blanks == [result] and @grew_only_if_full(old self)
  claim @revisions.priority_at(result.cell) is none
  claim every serial: Int {
    if (old self).is_spent(serial) { @is_spent(serial) }
  }

  tag = if @next.cell % cells_per_page == 0 { @open_page() } else { @next }
  @next = Tag { cell: tag.cell + 1, serial: tag.serial + 1 }
  @blanks = proof_only([tag])
  prove every first: Tag {
    if (old self).cell_of(first) is not none { @cell_of(first) == (old self).cell_of(first) }
  }

  prove @has_sound_pages()
  prove @has_sound_serials()
  prove @has_sound_uses()
  prove @has_sound_spares()
  prove @has_sound_moves()
  prove @has_sound_revisions()
  prove @matches_model()
  tag
}

// Tells the proofs which item the first blank tag is for.
pub inline fn Cells.note_insert(edit self, arrival: ProofOnly<Arrival>) {
  proved require @is_sound() and not @blanks.is_empty() and @is_ready_for(arrival, @blanks[0].cell)
  spec item = arrival.item
  spec ticket = arrival.ticket((old @blanks)[0])
  spec entry = Entry { priority: item.priority, value: item.value, cell: ticket.tag.cell }
  claim @is_sound() and @blanks == (old @blanks)[1..]
  claim (old @model).may_insert(item, ticket, @model)
  claim (old self).state_of(entry) is none and @differs_only_in(old self, entry, :queued)
  claim @ticket_at(entry.cell) == ticket

  @uses = proof_only(
    @uses.with_entry(entry.cell, Use { ticket, priority: item.priority, state: :queued })
  )
  @model = proof_only(@model.with_item(ticket, item.priority))
  @blanks = proof_only(@blanks[1..])
  prove every first: Tag { @cell_of(first) == (old self).cell_of(first) }
  prove @has_sound_pages()
  prove @has_sound_serials()
  prove @has_sound_uses()
  prove @has_sound_spares()
  prove @has_sound_reservations()
  prove @has_sound_moves()
  prove @matches_model()
}

// Tells the proofs that an entry's item has left. Its cell may be released later.
pub inline fn Cells.note_removal(edit self, entry: ProofOnly<Entry>) {
  proved require @is_sound() and @state_of(entry) == :queued
  claim @is_sound() and @differs_only_in(old self, entry, :taken)
  claim (old self).ticket_at(entry.cell) is some(ticket)
    and (old @model).holds(ticket, Item { priority: entry.priority, value: entry.value })
    and identical(@model, (old @model).without(ticket))

  spec use = @uses[entry.cell]
  @uses = proof_only(@uses.with_entry(entry.cell, Use { ..use, state: :taken }))
  @model = proof_only(@model.without(use.ticket))
}

pub fn Cells.reserve(edit self, count: Size) -> Reservation {
  require count > 0
  proved require @is_sound()
  claim @is_sound() and not (old @reservations).has(result.first_serial)
  claim identical(@reservations, (old @reservations).with_entry(result.first_serial, result))
  claim result.pages.size * cells_per_page >= count

  var reservation = Reservation { first_serial: @next_serial, pages: [] }
  reservation.pages.reserve_exact(count.ceil_div(cells_per_page))
  for at in 0..count.ceil_div(cells_per_page) {
    invariant @is_sound() and @has_pages_for(reservation) and reservation.pages.size == at
    invariant reservation.first_serial == old @next_serial and reservation.end() == @next_serial

    reservation.pages.push(@reserve_page())
  }

  @reservations = proof_only(@reservations.with_entry(reservation.first_serial, reservation))
  reservation
}

fn Cells.reserve_page(edit self) -> Size {
  proved require @is_sound()
  claim @is_sound() and @next_serial == old @next_serial + cells_per_page
  claim @grew_only_if_full(old self)
  claim @reserved.get(result) == true and @first_serials.get(result) == old @next_serial
  claim every page: Size {
    if (old @reserved).get(page) == true {
      @reserved.get(page) == true and @first_serials.get(page) == (old @first_serials).get(page)
    }
  }

  page = page_of(@open_page().cell)
  @reserved[page] = true
  page
}

pub fn Cells.is_reserved(self, tag: Tag) -> Bool {
  proved require @is_sound()
  claim every _, reservation in @reservations {
    if reservation.has(tag) { result }
  }

  @reserved[page_of(tag.cell)] and @is_current(tag)
}

// Notes the changes that were made to a reservation's items. Call it just before that ends.
pub fn Cells.note_changes(edit self, reservation: Reservation, items: [Arrival]) {
  proved require @is_sound() and @reservations.get(reservation.first_serial) == reservation
  claim @is_sound()
  claim every index, arrival in items { @is_ready_for(arrival, reservation.tag(index).cell) }

  @revisions.sweep_if_due(@live)
  for at in 0..items.size.ceil_div(cells_per_page) {
    on_page = items[at * cells_per_page..].first_items(cells_per_page)
    @revisions.set_page(reservation.pages[at], on_page)
  }
}

// Ends a reservation, and frees all but the first `used` of its cells.
pub fn Cells.release_unused(edit self, reservation: Reservation, used: Size) {
  require used <= reservation.pages.size * cells_per_page
  proved require @is_sound() and @blanks.is_empty()
  proved require @reservations.get(reservation.first_serial) == reservation
  claim @is_sound() and @blanks.size == used
  claim every index, tag in @blanks {
    tag.serial == reservation.first_serial + index and reservation.has(tag)
  }

  claim identical(@reservations, (old @reservations).without(reservation.first_serial))

  @reservations = proof_only(@reservations.without(reservation.first_serial))
  for at, page in reservation.pages {
    invariant @is_sound() and @blanks.size == min(used, at * cells_per_page)
    invariant every later in at..reservation.pages.size {
      @reserved.get(reservation.pages[later]) == true
    }

    invariant every index, tag in @blanks {
      tag.serial == reservation.first_serial + index and reservation.has(tag)
    }

    @release_page(page, (used - at * cells_per_page).clamp(0, cells_per_page))
  }
}

// Ends the reservation of one page, and keeps its first `used` cells.
fn Cells.release_page(edit self, page: Size, used: Size) {
  proved require @is_sound() and @reserved.get(page) == true and used <= cells_per_page
  proved require every _, reservation in @reservations { not reservation.pages.has(page) }
  proved require used == 0
    or @blanks.is_empty()
    or @blanks[0].serial + @blanks.size == @first_serials[page]
  claim @is_sound() and @reserved == (old @reserved).with_item_at(page, false)
  claim @blanks.size == old @blanks.size + used and (old @blanks).is_prefix_of(@blanks)
  claim every at in old @blanks.size..@blanks.size {
    @blanks[at].cell == page * cells_per_page + at - old @blanks.size
      and @blanks[at].serial == @first_serials[page] + at - old @blanks.size
  }

  @reserved[page] = false
  @live[page] = lowest_bits(used)
  if used == 0 { @vacant_pages.push(page) }
  @blanks = proof_only(
    @blanks + range_list(0, used).map(index => {
      Tag { cell: page * cells_per_page + index, serial: @first_serials[page] + index }
    })
  )
  prove every cell: Size {
    @is_set(cell)
      == if cell / cells_per_page == page {
        cell % cells_per_page < used
      } else {
        (old self).is_set(cell)
      }
  }

  prove every cell: Size {
    if cell / cells_per_page == page { (old self).is_set(cell) and not @uses.has(cell) }
  }

  prove @has_sound_uses()
  prove @matches_model()
}

pub fn Cells.is_live(self, cell: Size) -> Bool {
  claim result == @is_set(cell)
  claim if @is_sound() and @uses.get(cell) is some(use) { result == (use.state is not :stale) }

  (@live[page_of(cell)] & bit_of(cell)) != 0
}

// Frees the cell of a live entry that has left the heap.
pub fn Cells.release(edit self, cell: Size) {
  proved require @is_sound() and @entry_at(cell) is some(entry) and @state_of(entry) == :taken
  claim @is_sound()
  claim (old self).entry_at(cell) is some(entry) and @differs_only_in(old self, entry, none)

  @retire(cell)
  @free(cell)
  prove every first: Tag {
    @cell_of(first)
      == if (old self).cell_of(first) == cell { none } else { (old self).cell_of(first) }
  }

  prove @has_sound_pages()
  prove @has_sound_serials()
  prove @has_sound_uses()
  prove @has_sound_spares()
  prove @matches_model()
}

pub fn Cells.release_stale(edit self, cell: Size) {
  proved require @is_sound() and @entry_at(cell) is some(entry) and @state_of(entry) == :stale
  claim @is_sound() and @stale_count == old @stale_count - 1
  claim (old self).entry_at(cell) is some(entry) and @differs_only_in(old self, entry, none)

  page = page_of(cell)
  @stale_counts[page] -= 1
  @stale_count -= 1
  @stale_cells = proof_only(@stale_cells.with_item_at(page, @stale_cells[page].without(cell)))
  @free(cell)
}

// Makes a cell no longer live.
inline fn Cells.retire(edit self, cell: Size) {
  proved require @is_sound() and @uses.has(cell)
  claim @live.size == old @live.size and cell / cells_per_page < @live.size
  claim every other: Size {
    @is_set(other) == ((old self).is_set(other) and other != cell)
  }

  claim every page in 0..@live.size {
    page == cell / cells_per_page or @live[page] == (old @live)[page]
  }

  claim identical(@retired, (old @retired).with_key(@serial_of(cell)))

  @live[page_of(cell)] &= ~bit_of(cell)
  @retired = proof_only(@retired.with_key(@serial_of(cell)))
}

// Lets the page of a retired cell be used again, if this was the last of its cells.
inline fn Cells.free(edit self, cell: Size) {
  page = page_of(cell)
  if @live[page] == 0 and @stale_counts[page] == 0 { @vacant_pages.push(page) }
  @uses = proof_only(@uses.without(cell))
}

// Returns whether an entry is worth keeping, and frees its cell if it isn't.
pub fn Cells.keep_if_live(edit self, cell: Size) -> Bool {
  proved require @is_sound() and @entry_at(cell) is some(entry) and @count_of(entry) == 1
  claim @is_sound() and @stale_count == old @stale_count - Int(not result)
  claim (old self).entry_at(cell) is some(entry)
    and result == ((old self).state_of(entry) == :queued)
    and @differs_only_in(old self, entry, if result { :queued } else { none })

  if @is_live(cell) { return true }
  @release_stale(cell)
  false
}

// Drops the stale entries from a list, and frees their cells.
pub fn Cells.drop_stale(edit self, edit entries: List<Entry>) {
  proved require @is_sound() and every entry: Entry { entries.count_of(entry) <= @count_of(entry) }
  claim @has_only_lost_stale(old self)
  claim entries == (old entries).filter(entry => (old self).state_of(entry) == :queued)
  claim entries.size - @stale_count == old entries.size - old @stale_count
  claim every entry: Entry {
    entries.count_of(entry) - @count_of(entry)
      == (old entries).count_of(entry) - (old self).count_of(entry)
  }

  var kept: Size = 0
  for at in 0..entries.size {
    spec seen = (old entries)[..at]

    invariant kept <= at
      and entries.size == old entries.size
      and entries[at..] == (old entries)[at..]
    invariant entries[..kept] == seen.filter(entry => (old self).state_of(entry) == :queued)
    invariant every entry: Entry {
      entries[..kept].count_of(entry) - @count_of(entry)
        == seen.count_of(entry) - (old self).count_of(entry)
    }

    entry = entries[at]
    prove entry == (old entries)[at] and seen.count_of(entry) < (old entries).count_of(entry)
    prove @count_of(entry) == 1
    if @keep_if_live(entry.cell) {
      entries[kept] = entry
      kept += 1
    }
  }

  entries.truncate(kept)
}

pub fn Cells.prefetch(self, cell: Size) { @live.prefetch(page_of(cell)) }

// Returns the cell that an item has now, given its first tag, or none if the item has left.
pub fn Cells.find(self, first: Tag) -> Size? {
  claim result == @cell_of(first)

  if @is_current(first) { return first.cell }
  latest = try @moves.get(first.serial)?.tag
  if @is_current(latest) { latest.cell } else { none }
}

// Returns the priority that an item has now. Call it only if `find` returns a cell for that item.
pub fn Cells.priority_of(self, ticket: Ticket) -> Int {
  proved require @is_sound() and @cell_of(ticket.tag) is not none
  claim if @model.priorities.has(ticket) { result == @model.priorities.get(ticket) }

  if not @is_current(ticket.tag) { return @moves[ticket.tag.serial].priority }
  @revisions.get(ticket.tag.cell) else ticket.first_priority
}

// Makes the cell that `find` returned for an item stale, and returns a new one for it.
pub fn Cells.move(edit self, ticket: Ticket, cell: Size, priority: Int) -> Size {
  // The ticket isn't that of an item that the heap has yet to see.
  require not @is_unissued(cell) and not @reserved[page_of(cell)]
  proved require @is_sound() and @blanks.is_empty() and @cell_of(ticket.tag) == cell
  proved require every entry: Entry { @state_of(entry) != :taken }
  spec added = Entry { priority, value: ticket.value, cell: result }
  claim @is_sound() and @blanks.is_empty() and @stale_count == old @stale_count + 1
  claim (old self).entry_at(cell) is some(replaced)
    and (old self).state_of(replaced) == :queued
    and (old self).state_of(added) is none
    and every other: Entry {
      @state_of(other)
        == if other == added {
          :queued
        } else if other == replaced {
          :stale
        } else {
          (old self).state_of(other)
        }
    }

  claim @model.priorities.size() == (old @model).priorities.size()
  claim if (old @model).has_issued(ticket) {
    identical(@model, (old @model).with_item(ticket, priority))
  }

  spec replaced_use = @uses[cell]
  prove @state_of(Entry { priority: replaced_use.priority, value: replaced_use.ticket.value, cell })
    == replaced_use.state
  prove @model.priorities.has(replaced_use.ticket)
  prove if @model.has_issued(ticket) { replaced_use.ticket == ticket }
  @make_stale(cell)
  @sweep_moves()
  tag = @issue()
  @redirect(ticket, tag, priority)
  tag.cell
}

// Makes the cell that `find` returned for an item stale, and has that item leave.
pub fn Cells.withdraw(edit self, ticket: Ticket, cell: Size) -> Item {
  // As with `move`.
  require not @is_unissued(cell) and not @reserved[page_of(cell)]
  proved require @is_sound() and @blanks.is_empty() and @cell_of(ticket.tag) == cell
  proved require every entry: Entry { @state_of(entry) != :taken }
  claim @is_sound() and @blanks.is_empty() and @stale_count == old @stale_count + 1
  claim (old self).entry_at(cell) is some(withdrawn)
    and (old self).state_of(withdrawn) == :queued
    and @differs_only_in(old self, withdrawn, :stale)
  claim @model.priorities.size() == (old @model).priorities.size() - 1
  claim (old @model).may_withdraw(ticket, result, @model)

  spec use = @uses[cell]
  prove @state_of(Entry { priority: use.priority, value: use.ticket.value, cell }) == use.state

  // So it takes the ticket's own item, even if the cell has had others.
  prove if @model.has_issued(ticket) { use.ticket == ticket }
  item = Item { priority: @priority_of(ticket), value: ticket.value }
  @make_stale(cell)
  @note_withdrawal(proof_only(use.ticket))
  item
}

inline fn Cells.make_stale(edit self, cell: Size) {
  proved require @is_sound() and @uses.get(cell)?.state == :queued
  spec use = (old @uses)[cell]
  claim @is_sound() and @stale_count == old @stale_count + 1
  claim identical(@uses, (old @uses).with_entry(cell, Use { ..use, state: :stale }))
  claim identical(@model, Model {
    ..old @model,
    priorities: (old @model).priorities.without(use.ticket),
  })

  claim every first: Tag {
    if (old self).cell_of(first) == cell {
      @is_spent(first.serial) and every ticket: Ticket {
        if @model.gone.has(ticket) { ticket.tag.serial != first.serial }
      }
    }
  }

  page = page_of(cell)
  @retire(cell)
  @stale_counts[page] += 1
  @stale_count += 1
  @stale_cells = proof_only(@stale_cells.with_item_at(page, @stale_cells[page].with_key(cell)))
  @uses = proof_only(@uses.with_entry(cell, Use { ..use, state: :stale }))
  @model = proof_only(Model { ..@model, priorities: @model.priorities.without(use.ticket) })
  prove every first: Tag {
    @cell_of(first)
      == if (old self).cell_of(first) == cell { none } else { (old self).cell_of(first) }
  }

  prove every first: Tag {
    if (old self).cell_of(first) == cell or (old self).is_spent(first.serial) {
      @is_spent(first.serial)
    }
  }

  prove @has_sound_pages()
  prove @has_sound_serials()
  prove @has_sound_uses()
  prove @has_sound_spares()
  prove @matches_model()
}

// Tells the proofs that an item whose entry is stale has left.
inline fn Cells.note_withdrawal(edit self, ticket: ProofOnly<Ticket>) {
  proved require @is_sound() and @is_spent(ticket.tag.serial) and not @model.priorities.has(ticket)
  claim @is_sound()
  claim identical(@model, Model { ..old @model, gone: (old @model).gone.with_key(ticket) })

  @model = proof_only(Model { ..@model, gone: @model.gone.with_key(ticket) })
  prove every first: Tag { @cell_of(first) == (old self).cell_of(first) }
}

// Has the ticket of an item whose entry is stale lead to a blank cell.
inline fn Cells.redirect(edit self, ticket: Ticket, tag: Tag, priority: Int) {
  proved require @is_sound() and @blanks == [tag] and @is_spent(ticket.tag.serial)
  proved require every other: Ticket {
    if @model.gone.has(other) { other.tag.serial != ticket.tag.serial }
  }

  claim @is_sound() and @blanks.is_empty()
  claim not (old @uses).has(tag.cell) and not (old @model).priorities.has(ticket)
  claim identical(@uses, (old @uses).with_entry(tag.cell, Use { ticket, priority, state: :queued }))
  claim identical(@model, (old @model).with_item(ticket, priority))

  @moves[ticket.tag.serial] = Move { tag, priority }
  @blanks = proof_only([])
  @uses = proof_only(@uses.with_entry(tag.cell, Use { ticket, priority, state: :queued }))
  @model = proof_only(@model.with_item(ticket, priority))
  prove every first: Tag {
    @cell_of(first)
      == if first.serial == ticket.tag.serial { tag.cell } else { (old self).cell_of(first) }
  }

  prove every first: Tag {
    if first.serial == ticket.tag.serial { (old self).cell_of(first) is none }
  }

  prove @has_sound_pages()
  prove @has_sound_serials()
  prove @has_sound_uses()
  prove @has_sound_spares()
  prove @has_sound_reservations()
  prove @has_sound_moves()
  prove @matches_model()
}

// A removal doesn't look at the moves, so each new one pays for a look at a few old ones. Sweeping
// them all with `retain` would allocate a new map each time, in whichever thread was serving.
fn Cells.sweep_moves(edit self) {
  proved require @is_sound()
  claim @is_sound()
  claim every serial: Int {
    if (old self).is_spent(serial) { @is_spent(serial) }
  }

  // However many moves there are, the sweep gains on the one that's about to be added.
  spec unswept = old @moves.size - old @next_to_sweep
  claim if unswept >= 3 { @moves.size - @next_to_sweep <= unswept - 3 }

  for looked_at in 0..min(moves_swept_per_move, @moves.size) {
    invariant if unswept >= looked_at { @moves.size - @next_to_sweep == unswept - looked_at }
    invariant every serial: Int {
      @moves.get(serial) == (old @moves).get(serial)
        or (not @moves.has(serial)
          and (old @moves).get(serial) is some(latest)
          and not @is_set_for(latest.tag))
    }

    if @next_to_sweep >= @moves.size { @next_to_sweep = 0 }
    if @is_current(@moves.value_at(@next_to_sweep).tag) {
      @next_to_sweep += 1
    } else {
      @moves.swap_remove(@moves.key_at(@next_to_sweep))
    }
  }
}

fn Cells.is_unissued(self, cell: Size) -> Bool {
  @next.cell % cells_per_page != 0 and page_of(cell) == page_of(@next.cell) and cell >= @next.cell
}

fn Cells.is_current(self, tag: Tag) -> Bool {
  claim result == @is_set_for(tag)

  @first_serials[page_of(tag.cell)] + tag.cell % cells_per_page == tag.serial and @is_live(tag.cell)
}

// Returns the tag of the page's first cell. The other cells and their serial numbers follow it.
fn Cells.open_page(edit self) -> Tag {
  page = @vacant_pages.pop() else @live.size
  if page == @live.size {
    @live.push(0)
    @stale_counts.push(0)
    @first_serials.push(0)
    @reserved.push(false)
    @stale_cells = proof_only(@stale_cells + [SpecSet<Size>()])
  }

  @live[page] = u64.max_value()
  @revisions.forget_page(page)
  @first_serials[page] = replace(edit @next_serial, @next_serial + cells_per_page)
  Tag { cell: page * cells_per_page, serial: @first_serials[page] }
}

pub fn page_of(cell: Size) -> Size { cell / cells_per_page }

fn bit_of(cell: Size) -> u64 { u64(1) << (cell % cells_per_page) }

fn lowest_bits(count: Size) -> u64 {
  require count <= cells_per_page
  claim every bit in 0..64 { has_bit(result, bit) == (bit < count) }
  claim (result == 0) == (count == 0)

  if count == cells_per_page { u64.max_value() } else { bit_of(count) - 1 }
}
