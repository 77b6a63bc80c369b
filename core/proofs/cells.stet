// What ties the cells' bits, serial numbers and moves to the model.

part of cells

// A cell that's `taken` is still live, though its item has left.
pub type State = queued | taken | stale

// The entry that has a cell.
data Use { ticket: Ticket, priority: Int, state: State }

// Returns none if the entry's cell is free, or is another entry's.
pub spec fn Cells.state_of(self, entry: Entry) -> State? {
  use = try @uses.get(entry.cell)
  if use.priority == entry.priority and use.ticket.value == entry.value { use.state } else { none }
}

// How many times the heap has to have this entry.
pub spec fn Cells.count_of(self, entry: Entry) -> Int {
  Int(@state_of(entry) == :queued or @state_of(entry) == :stale)
}

// Whether this is the only entry whose state has changed, and that's now the given one.
pub spec fn Cells.differs_only_in(self, before: Cells, entry: Entry, state: State?) -> Bool {
  every other: Entry {
    @state_of(other) == if other == entry { state } else { before.state_of(other) }
  }
}

// Whether the cells are still sound, and nothing has happened but that stale ones were freed.
pub spec fn Cells.has_only_lost_stale(self, before: Cells) -> Bool {
  @is_sound() and every entry: Entry {
    @state_of(entry) == before.state_of(entry)
      or (before.state_of(entry) == :stale and @state_of(entry) is none)
  }
}

pub spec fn Cells.ticket_at(self, cell: Size) -> Ticket? { @uses.get(cell)?.ticket }

pub spec fn Cells.entry_at(self, cell: Size) -> Entry? {
  use = try @uses.get(cell)
  Entry { priority: use.priority, value: use.ticket.value, cell }
}

pub spec fn Cells.is_sound(self) -> Bool {
  opaque
  @has_sound_pages()
    and @has_sound_serials()
    and @has_sound_uses()
    and @has_sound_spares()
    and @has_sound_reservations()
    and @has_sound_moves()
    and @has_sound_revisions()
    and @matches_model()
}

// A page is listed as vacant, once, exactly when it has no cell that's in use.
spec fn Cells.has_sound_pages(self) -> Bool {
  @stale_counts.size == @live.size
    and @first_serials.size == @live.size
    and @reserved.size == @live.size
    and @stale_cells.size == @live.size
    and (every page in 0..@live.size { @stale_cells[page].size() == @stale_counts[page] })
    and (every page in @vacant_pages {
      page < @live.size and @live[page] == 0 and @stale_counts[page] == 0
    })
    and (every page in 0..@live.size { @is_in_use(page) or @vacant_pages.has(page) })
    and every j in 0..@vacant_pages.size {
      every i in 0..j { @vacant_pages[i] != @vacant_pages[j] }
    }
}

spec fn Cells.is_in_use(self, page: Int) -> Bool {
  @live.get(page) != 0 or @stale_counts.get(page) != 0
}

// Whether there's a new page only if all of the others were in use.
spec fn Cells.grew_only_if_full(self, before: Cells) -> Bool {
  @live.size == before.live.size or every page in 0..before.live.size { before.is_in_use(page) }
}

// No two cells have the same serial number, and no live cell has one that's retired.
spec fn Cells.has_sound_serials(self) -> Bool {
  (every page in 0..@first_serials.size {
    @first_serials[page] + cells_per_page <= @next_serial
      and every other in 0..@first_serials.size {
        other == page
          or @first_serials[other] + cells_per_page <= @first_serials[page]
          or @first_serials[page] + cells_per_page <= @first_serials[other]
      }
  })
    and (every serial: Int {
      if @retired.has(serial) { serial < @next_serial }
    })
    and every cell: Size {
      if @is_set(cell) { not @retired.has(@serial_of(cell)) }
    }
}

spec fn Cells.has_sound_uses(self) -> Bool {
  every cell: Size {
    if @uses.get(cell) is some(use) {
      @reserved.get(cell / cells_per_page) == false
        and @is_set(cell) == (use.state is not :stale)
        and @stale_cells.get(cell / cells_per_page) is some(stale)
        and stale.has(cell) == (use.state is :stale)
    } else {
      if @stale_cells.get(cell / cells_per_page) is some(stale) { not stale.has(cell) }
    }
  }
}

// A live cell that no entry has is one that's still to be issued, reserved or blank.
spec fn Cells.has_sound_spares(self) -> Bool {
  (@next.cell % cells_per_page == 0
      or (@is_set_for(@next) and @reserved.get(@next.cell / cells_per_page) == false))
    and (every cell: Size {
      if @is_unissued(cell) { @is_set(cell) and not @uses.has(cell) }
    })
    and (every at, tag in @blanks {
      @is_set_for(tag)
        and not @uses.has(tag.cell)
        and not @is_unissued(tag.cell)
        and @reserved.get(tag.cell / cells_per_page) == false
        and tag.serial == @blanks[0].serial + at
    })
    and every cell: Size {
      if @is_set(cell) and not @uses.has(cell) {
        @is_unissued(cell)
          or @reserved.get(cell / cells_per_page) == true
          or (not @blanks.is_empty()
            and @blanks.get(@serial_of(cell) - @blanks[0].serial)?.cell == cell)
      }
    }
}

spec fn Cells.has_sound_reservations(self) -> Bool {
  (every page, is_reserved in @reserved {
    if is_reserved {
      @live.get(page) == u64.max_value() and @stale_counts.get(page) == 0
    }
  })
    and every number, reservation in @reservations {
      number == reservation.first_serial
        and number < reservation.end() <= @next_serial
        and @has_pages_for(reservation)
        and every other_number, other in @reservations {
          other_number == number or other.end() <= number or reservation.end() <= other_number
        }
    }
}

spec fn Cells.has_pages_for(self, reservation: Reservation) -> Bool {
  every at, page in reservation.pages {
    @reserved.get(page) == true
      and @first_serials.get(page) == reservation.first_serial + at * cells_per_page
  }
}

// A move never leads to a cell that has been given out again, and it has its entry's priority.
spec fn Cells.has_sound_moves(self) -> Bool {
  every serial, move in @moves {
    @retired.has(serial)
      and move.tag.serial < @next_serial
      and (not @is_set_for(move.tag) or @uses.get(move.tag.cell)?.priority == move.priority)
  }
}

// An item that hasn't moved has its ticket's priority, unless its cell has a revision.
spec fn Cells.has_sound_revisions(self) -> Bool {
  (every cell, use in @uses {
    if use.state is :queued and @is_set_for(use.ticket.tag) {
      use.priority == (@revisions.priority_at(cell) else use.ticket.first_priority)
    }
  })
    and every cell: Size {
      if @is_unissued(cell) { @revisions.priority_at(cell) is none }
    }
}

// Whether this item's priority could be found, if it were given this cell.
pub spec fn Cells.is_ready_for(self, arrival: Arrival, cell: Size) -> Bool {
  arrival.item.priority == (@revisions.priority_at(cell) else arrival.first_priority)
}

// Each ticket in the queue leads to its own entry, and one that's gone leads to none in the queue.
spec fn Cells.matches_model(self) -> Bool {
  (every cell, use in @uses {
    if use.state is :queued {
      @cell_of(use.ticket.tag) == cell and @model.priorities.get(use.ticket) == use.priority
    }
  })
    and (every ticket, priority in @model.priorities {
      @cell_of(ticket.tag) is some(cell)
        and @uses.get(cell) == Use { ticket, priority, state: :queued }
    })
    and every ticket: Ticket {
      if @model.gone.has(ticket) {
        if @cell_of(ticket.tag) is some(cell) {
          @uses.get(cell)?.state == :taken
        } else {
          @is_spent(ticket.tag.serial)
        }
      }
    }
}

// The cell that a first tag leads to.
pub spec fn Cells.cell_of(self, first: Tag) -> Size? {
  if @is_set_for(first) { return first.cell }
  latest = try @moves.get(first.serial)?.tag
  if @is_set_for(latest) { latest.cell } else { none }
}

// Whether no tag with this serial number leads anywhere.
spec fn Cells.is_spent(self, serial: Int) -> Bool {
  @retired.has(serial) and if @moves.get(serial) is some(latest) { not @is_set_for(latest.tag) }
}

spec fn Cells.is_set(self, cell: Size) -> Bool {
  @live.get(cell / cells_per_page) is some(word) and has_bit(word, cell % cells_per_page)
}

spec fn Cells.serial_of(self, cell: Size) -> Int {
  (@first_serials.get(cell / cells_per_page) else 0) + cell % cells_per_page
}

spec fn Cells.is_set_for(self, tag: Tag) -> Bool {
  @is_set(tag.cell) and @serial_of(tag.cell) == tag.serial
}

// Just after the reservation's last serial number.
pub spec fn Reservation.end(self) -> Int { @first_serial + @pages.size * cells_per_page }

pub spec fn Reservation.has(self, tag: Tag) -> Bool {
  index = tag.serial - @first_serial
  @first_serial <= tag.serial < @end()
    and tag.cell == @pages[index / cells_per_page] * cells_per_page + index % cells_per_page
}

pub proof fn Cells.model_is_queued(self) {
  require @is_sound()
  claim every ticket, priority in @model.priorities {
    @cell_of(ticket.tag) is some(cell)
      and @state_of(Entry { priority, value: ticket.value, cell }) == :queued
  }
}
