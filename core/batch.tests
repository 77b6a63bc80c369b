import ./heap { contents, is_sound }

// Serves the requests as one batch, and returns their answers in the same order.
fn serve_all(edit queue: IndexedHeap, requests: [Request]) -> (List<Answer>, Work) {
  var batch = Batch.new(), answers = List<Answer?>.filled(requests.size, none)
  for position, request in requests { batch.add(position, request) }
  var served = Answers.new()
  work = batch.serve(edit queue, edit served)
  for answered in served.list {
    if answers[answered.position] is not none { panic("a request was answered twice") }
    answers[answered.position] = answered.answer
  }

  if batch.size() > 0 { panic("a request was left in the batch") }
  (answers.map(answer => answer else panic("a request wasn't answered")), work)
}

fn item(priority: Int, value: Int = 0) -> Item { Item { priority, value } }

fn heap_of(priorities: [Int]) -> IndexedHeap {
  var queue = IndexedHeap.new()
  for priority in priorities { _ = queue.push(item(priority)) }
  queue
}

test "an insert goes straight to a remover unless the heap outranks it" {
  priority = each(Int.min_value(), 4, 5, 6, Int.max_value())
  var queue = heap_of([5, 9])
  (answers, work) = serve_all(edit queue, [:remove, :insert(item(priority, 1))])
  expect answers[0] == :removed(if priority <= 5 { item(priority, 1) } else { item(5) })
  expect work.matched == Int(priority <= 5) and queue.size() == 2
}

test "an insert is matched once the items that outranked it have gone" {
  var queue = heap_of([1, 10])
  (answers, work) = serve_all(edit queue, [:remove, :remove, :insert(item(5))])
  expect answers[..2] == [:removed(item(1)), :removed(item(5))] and work.matched == 1
}

test "removers get nothing only after the inserts have run out" {
  var queue = IndexedHeap.new()
  (answers, _) = serve_all(edit queue, [:remove, :remove, :insert(item(Int.max_value()))])
  expect answers[..2] == [:removed(item(Int.max_value())), :removed(none)]
}

test "the ticket of a matched insert changes nothing" {
  var queue = heap_of([5])
  (answers, _) = serve_all(edit queue, [:insert(item(1)), :remove])
  expect answers[0] is :inserted(ticket) and not queue.change(ticket, 0)
  expect answers[0] is :inserted(ticket) and queue.withdraw(ticket) is none
  expect queue.top() == item(5)
}

test "the same inserts rebuild a small heap, and are sifted into a large one" {
  size = each(10, 1000)
  var queue = heap_of(List.filled_by(size, n => n))
  (_, work) = serve_all(edit queue, List.filled_by(32, n => Request.insert(item(-n))))
  expect work.has_rebuilt == (size == 10)
  expect is_sound(queue) and queue.top() == item(-31) and queue.size() == size + 32
}

test "many changes rebuild the heap, and one whose item was just removed is refused" {
  var queue = IndexedHeap.new()
  changes = List.filled_by(20, n => Request.change(queue.push(item(n, n)), -n))
  (answers, work) = serve_all(edit queue, changes + [:remove])
  expect answers
    == [Answer.changed(false)] + List.filled(19, Answer.changed(true)) + [:removed(item(0, 0))]
  expect work.has_rebuilt and is_sound(queue)
  expect contents(queue) == List.filled_by(19, n => item(-n - 1, n + 1))
}

test "an item goes to just one of a batch's removers and withdrawers" {
  var queue = IndexedHeap.new()
  (top, next) = (queue.push(item(1, 10)), queue.push(item(2, 20)))
  (answers, _) = serve_all(edit queue, [:withdraw(top), :withdraw(next), :withdraw(next), :remove])
  expect answers
    == [:withdrawn(none), :withdrawn(item(2, 20)), :withdrawn(none), :removed(item(1, 10))]
  expect is_sound(queue) and queue.size() == 0
}

test "a request that's served alone does what a batch of one would" (start: List<i8>, step: Step) {
  var alone = IndexedHeap.new()
  tickets =
    [alone.spent_ticket(item(0))] + start.map(priority => alone.push(item(priority, priority)))
  request: Request = match step {
    :insert(priority) => :insert(item(priority))
    :remove => :remove
    :change(pick, priority) => :change(tickets[Int(pick) % tickets.size], priority)
    :withdraw(pick) => :withdraw(tickets[Int(pick) % tickets.size])
  }

  var batched = copy alone
  (answers, _) = serve_all(edit batched, [request])
  expect answers == [serve_one(edit alone, is_closed: false, request: request)]
  expect is_sound(alone) and contents(alone) == contents(batched)
}

// A u8 picks one of the tickets from earlier batches.
type Step = insert(i8) | remove | change(u8, i8) | withdraw(u8)

test "batches agree with a plain list that takes one request at a time" (
  start: List<i8>,
  batches: List<List<Step>>,
) {
  // Each item has a value of its own, which is the key of its ticket.
  var queue = IndexedHeap.new(), model = List<Item>(), tickets = List<(Int, Ticket)>(), made = 0
  for steps in [start.map(priority => Step.insert(priority))] + batches {
    var requests = List<Request>()
    for step in steps {
      match step {
        :insert(priority) => {
          requests.push(:insert(item(priority, made)))
          made += 1
        }
        :remove => requests.push(:remove)
        :change(pick, priority) => if tickets.size > 0 {
          requests.push(:change(tickets[Int(pick) % tickets.size].1, priority))
        }
        :withdraw(pick) => if tickets.size > 0 {
          requests.push(:withdraw(tickets[Int(pick) % tickets.size].1))
        }
      }
    }

    first_new = made - requests.count(request => request is :insert(_))
    (answers, work) = serve_all(edit queue, requests)
    for at, request in requests {
      :insert(added) = request else continue
      :inserted(ticket) = answers[at] else panic("an insert got another kind of answer")
      expect tickets.all(known => known.1 != ticket)
      tickets.push((added.value, ticket))
      model.push(added)
    }

    var straight = 0
    for at, request in requests {
      if request is not :remove { continue }
      :removed(got) = answers[at] else panic("a removal got another kind of answer")
      expect got?.priority == model.map(held => held.priority).min()
      removed = got else continue
      expect model.has(removed)
      model.retain(held => held != removed)
      straight += Int(removed.value >= first_new)
    }

    for at, request in requests {
      :change(ticket, priority) = request else continue
      value = tickets.first_where(known => known.1 == ticket)?.0
      found = model.find_where(held => held.value == value)
      expect answers[at] == :changed(found is not none)
      if found is some(index) { model[index].priority = priority }
    }

    for at, request in requests {
      :withdraw(ticket) = request else continue
      value = tickets.first_where(known => known.1 == ticket)?.0
      expect answers[at] == :withdrawn(model.first_where(held => held.value == value))
      model.retain(held => held.value != value)
    }

    // No item went into the heap only to come out in the same batch.
    expect work.matched == straight
    expect is_sound(queue) and contents(queue) == model
  }
}
