import cores
import shared_memory { FakeWords }

with SharedWords = FakeWords.new()

pub fn words_for(count: Size) -> Words {
  allocate(count, shared_memory.new_words) else panic("the fake refused to make words")
}

test "a slot gives back what was put in it, and leaves its neighbors alone" (
  request: Request,
  answer: Answer,
) {
  words = words_for(3)
  slots = Slots { words }
  slots.post(1, request)
  expect slots.has_request(1) and slots.request_in(1) == request and slots.answer_in(1) is none
  slots.reply(1, answer)
  expect not slots.has_request(1) and slots.request_in(1) is none and slots.answer_in(1) == answer
  slots.clear(1)
  for slot in 0..3 {
    expect slots.request_in(slot) is none and slots.answer_in(slot) is none
  }

  expect slots.take_role(0)
}

test "a request or an answer is never seen half written" {
  words = words_for(1)
  slots = Slots { words }
  request = Request.change(Ticket { cell: 1, serial: 2 }, 3)
  answer = Answer.removed(Item { priority: Int.min_value(), value: Int.max_value() })
  simulate(only: [], () => cores.each(2, core => {
    if core == 0 {
      slots.post(0, request)
      while slots.has_request(0) { shared_memory.pause() }
      expect slots.answer_in(0) == answer
    } else {
      while not slots.has_request(0) { shared_memory.pause() }
      expect slots.request_in(0) == request
      slots.reply(0, answer)
    }
  }))
}

test "one of three callers gets the role, which is free again once it's given up" {
  words = words_for(3)
  slots = Slots { words }
  wins = simulate(only: [], () => cores.map([0, 1, 2], _ => slots.take_role(slots.role())))
  expect wins.count(has_won => has_won) == 1
  slots.give_up_role()
  expect slots.take_role(slots.role())
}

test "the role isn't taken if it has been used since it was seen" {
  words = words_for(1)
  slots = Slots { words }
  seen = slots.role()
  expect slots.take_role(seen) and not slots.take_role(slots.role())
  slots.give_up_role()
  expect not slots.take_role(seen)
}

test "giving up the role twice leaves it free" {
  words = words_for(1)
  slots = Slots { words }
  expect slots.take_role(slots.role())
  slots.give_up_role()
  slots.give_up_role()
  expect slots.take_role(slots.role())
}

test "nappers are counted while they nap" {
  words = words_for(1)
  slots = Slots { words }
  expect slots.begin_nap() == 1 and slots.begin_nap() == 2
  slots.end_nap()
  expect slots.begin_nap() == 2 and slots.role() == 0 and not slots.has_request(0)
}

test "there are no slots without enough words" {
  expect allocate(2, _ => none) is none
  expect allocate(2, size => shared_memory.new_words(size / 2)) is none
  expect allocate(Size.largest(), shared_memory.new_words) is none
}
