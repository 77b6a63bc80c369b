// A heap whose items can be found again by a ticket. One thread uses it at a time.

// With four children to a node, the heap is half as deep as a binary one, and a node's children
// take up 64 bytes.
const arity = 4

// A smaller priority outranks a larger one.
pub data Item { priority: Int, value: Int }

// Names one insert. Cells are reused, but serial numbers never are.
pub data Ticket { cell: Int, serial: Int }

// The serial number of a cell that holds no item.
const no_serial = 0

// A node has only what a sift needs, and the rest of its item stays put in a cell.
type Node { priority: Int, cell: Int }
type Cell { serial: Int, value: Int }

pub type IndexedHeap {
  nodes: List<Node>,
  cells: List<Cell>,
  // Where each cell's node is. It's apart from the cells because every move writes to it.
  positions: List<Int>,
  vacant_cells: List<Int>,
  last_serial: Int,
}

pub fn IndexedHeap.new() -> IndexedHeap {
  IndexedHeap { nodes: [], cells: [], positions: [], vacant_cells: [], last_serial: no_serial }
}

pub fn IndexedHeap.size(self) -> Size { @nodes.size }

// Returns an item that no other outranks.
pub fn IndexedHeap.top(self) -> Item? {
  node = try @nodes.first()
  Item { priority: node.priority, value: @cells[node.cell].value }
}

// Whether some item outranks one with this priority.
pub fn IndexedHeap.outranks(self, priority: Int) -> Bool {
  @nodes.size > 0 and @nodes[0].priority < priority
}

// Returns a ticket for an item that never enters the heap.
pub fn IndexedHeap.spent_ticket(edit self) -> Ticket {
  @last_serial += 1
  Ticket { cell: 0, serial: @last_serial }
}

pub fn IndexedHeap.push(edit self, item: Item) -> Ticket {
  ticket = @fill_cell(item.value)
  node = Node { priority: item.priority, cell: ticket.cell }
  @nodes.push(node)
  sift_up(edit @nodes, edit @positions, @nodes.size - 1, node)
  ticket
}

pub fn IndexedHeap.drop_top(edit self) {
  require @nodes.size > 0

  @vacate_cell(@nodes[0].cell)
  last = @nodes[@nodes.size - 1]
  @nodes.truncate(@nodes.size - 1)
  if @nodes.size > 0 { @sift_from_top(last) }
}

// Drops the top item and adds another, with one sift in place of two.
pub fn IndexedHeap.replace_top(edit self, item: Item) -> Ticket {
  require @nodes.size > 0

  cell = @nodes[0].cell
  @last_serial += 1
  @cells[cell] = Cell { serial: @last_serial, value: item.value }
  @sift_from_top(Node { priority: item.priority, cell })
  Ticket { cell, serial: @last_serial }
}

// Returns false, and changes nothing, if the ticket's item has left.
pub fn IndexedHeap.change(edit self, ticket: Ticket, priority: Int) -> Bool {
  at = @position_of(ticket) else return false
  node = Node { priority, cell: ticket.cell }
  if priority < @nodes[at].priority {
    sift_up(edit @nodes, edit @positions, at, node)
  } else {
    sift_down(edit @nodes, edit @positions, at, node)
  }

  true
}

// Like `push`, but the heap is out of order until `rebuild` is called.
pub fn IndexedHeap.push_unordered(edit self, item: Item) -> Ticket {
  ticket = @fill_cell(item.value)
  @positions[ticket.cell] = @nodes.size
  @nodes.push(Node { priority: item.priority, cell: ticket.cell })
  ticket
}

// Like `change`, but the heap is out of order until `rebuild` is called.
pub fn IndexedHeap.change_unordered(edit self, ticket: Ticket, priority: Int) -> Bool {
  at = @position_of(ticket) else return false
  @nodes[at].priority = priority
  true
}

// Puts all the nodes in order, in time that's linear in their number.
pub fn IndexedHeap.rebuild(edit self) {
  parents = (@nodes.size + arity - 2) / arity
  for at in reverse 0..parents { sift_down(edit @nodes, edit @positions, at, @nodes[at]) }
}

// Whether to rebuild a heap of `size` items, of which `edits` are new or changed. A sift may cross
// every level, and a rebuild costs about as much as crossing one level for each item.
pub fn is_worth_rebuilding(edits: Size, size: Size) -> Bool {
  levels_below_top = size.bit_width() / 2
  edits > 1 and edits * levels_below_top > size
}

fn IndexedHeap.sift_from_top(edit self, node: Node) {
  sift_down(edit @nodes, edit @positions, 0, node)
  @cells.prefetch(@nodes[0].cell)  // The next remover will want it.
}

fn IndexedHeap.position_of(self, ticket: Ticket) -> Int? {
  cell = try @cells.get(ticket.cell)
  if cell.serial == ticket.serial { @positions[ticket.cell] } else { none }
}

fn IndexedHeap.fill_cell(edit self, value: Int) -> Ticket {
  @last_serial += 1
  filled = Cell { serial: @last_serial, value }
  if @vacant_cells.pop() is some(cell) {
    @cells[cell] = filled
    return Ticket { cell, serial: filled.serial }
  }

  @cells.push(filled)
  @positions.push(0)
  Ticket { cell: @cells.size - 1, serial: filled.serial }
}

fn IndexedHeap.vacate_cell(edit self, cell: Int) {
  @cells[cell].serial = no_serial
  @vacant_cells.push(cell)
}

// Puts `node` at `start` or above it, in place of the node that was at `start`.
fn sift_up(edit nodes: [Node], edit positions: [Int], start: Size, node: Node) {
  var at = start
  while at > 0 {
    parent = (at - 1) / arity
    if nodes[parent].priority <= node.priority { break }
    place(edit nodes, edit positions, at, nodes[parent])
    at = parent
  }

  place(edit nodes, edit positions, at, node)
}

// Puts `node` at `start` or below it, in place of the node that was at `start`.
fn sift_down(edit nodes: [Node], edit positions: [Int], start: Size, node: Node) {
  var at = start
  while at * arity + 1 < nodes.size {
    first = at * arity + 1

    // Loads the grandchildren while the children are compared. They may span five cache lines.
    for sibling in first..first + arity { nodes.prefetch(sibling * arity + 1) }
    nodes.prefetch((first + arity) * arity)

    child = best_child(nodes, first)
    if node.priority <= nodes[child].priority { break }
    place(edit nodes, edit positions, at, nodes[child])
    at = child
  }

  place(edit nodes, edit positions, at, node)
}

// Returns the position of the best of the siblings that begin at `first`.
inline fn best_child(nodes: [Node], first: Size) -> Size {
  if first + arity <= nodes.size {
    // No processor can predict which child wins, so this uses arithmetic in place of branches.
    left = first + Int(nodes[first + 1].priority < nodes[first].priority)
    right = first + 2 + Int(nodes[first + 3].priority < nodes[first + 2].priority)
    return left + (right - left) * Int(nodes[right].priority < nodes[left].priority)
  }

  var best = first
  for child in first + 1..nodes.size {
    if nodes[child].priority < nodes[best].priority { best = child }
  }

  best
}

inline fn place(edit nodes: [Node], edit positions: [Int], at: Size, take node: Node) {
  positions[node.cell] = at
  nodes[at] = node
}
