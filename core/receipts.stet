// The store's record of which requests it has served.
//
// A combiner may be stopped before it has delivered its replies, and then later ones bring the same
// requests again. A slot's *receipt* keeps its request from being served twice, and has the answer.
import ./answers { Answered, Answers }
import ./batch { Answer, Batch, Request }

// A request, and the slot that it's in. Each post to a slot has a higher serial number than the
// last, starting from 1.
pub data Posting { slot: Int, serial: Int, request: Request }
pub data Reply { slot: Int, serial: Int, answer: Answer }

// No request from this slot with this serial number or a lower one will be served from now on. The
// answer is that of the latest, if it was served and its caller is still here.
pub data Receipt { serial: Int, answer: Answer? = none }

// Slots are numbered across the whole pool, so only those with a caller have receipts of their own.
// The rest share one, whose serial number is `retired`.
pub type Receipts { pub readonly by_slot: Map<Int, Receipt> = Map(), pub readonly retired: Int = 0 }

pub fn Receipts.new() -> Receipts { Receipts {} }

// Gives a new caller's slot a receipt. Returns the serial number that its postings have to exceed.
pub fn Receipts.enroll(edit self, slot: Int) -> Int {
  @by_slot.get_or_insert(slot, Receipt { serial: @retired }).serial
}

// Drops the receipt of a caller that's leaving. None of its postings is served from now on.
pub fn Receipts.retire(edit self, slot: Int, last_serial: Int) {
  served = @by_slot.swap_remove(slot)?.serial else last_serial
  @retired = max(@retired, max(served, last_serial))
}

// Puts each posting that's new in the batch, by its position, and gives its slot a blank receipt.
pub fn add_new_postings(postings: [Posting], edit batch: Batch, edit receipts: Receipts) {
  proved require batch.requests.is_empty()
  claim are_the_new_ones(batch.requests, postings, old receipts)
  claim has_opened(receipts, old receipts, postings)
  claim batch.removals() <= removals_in(postings)

  for at, posting in postings {
    invariant are_the_new_ones(batch.requests, postings[..at], old receipts)
    invariant has_opened(receipts, old receipts, postings[..at])
    invariant batch.removals() <= removals_in(postings[..at])

    latest = receipts.by_slot.get(posting.slot)?.serial else receipts.retired
    if posting.serial <= latest { continue }
    receipts.by_slot[posting.slot] = Receipt { serial: posting.serial }
    batch.add(at, posting.request)
  }
}

pub fn file_answers(
  answers: Answers,
  postings: [Posting],
  edit receipts: Receipts,
  before: ProofOnly<Receipts>,
) {
  proved require answers.is_complete() and are_the_new_ones(answers.requests, postings, before)
  proved require has_opened(receipts, before, postings)
  claim are_filed(answers.list, postings, before, receipts)
  claim every slot: Int {
    receipt_of(receipts, slot).serial == receipt_of(old receipts, slot).serial
      and receipts.by_slot.has(slot) == (old receipts).by_slot.has(slot)
  }

  for answered in answers.list {
    // A stopped caller's request can share a batch with the next one in its slot.
    posting = postings[answered.position]

    edit receipt = receipts.by_slot[posting.slot]
    if receipt.serial == posting.serial { receipt.answer = answered.answer }
  }
}

pub fn latest_reply(receipts: Receipts, slot: Int) -> Reply? {
  claim if receipt_of(receipts, slot).answer is some(answer) {
    result == Reply { slot, serial: receipt_of(receipts, slot).serial, answer }
  } else {
    result is none
  }

  receipt = try receipts.by_slot.get(slot)
  Reply { slot, serial: receipt.serial, answer: try receipt.answer }
}

pub spec fn receipt_of(receipts: Receipts, slot: Int) -> Receipt {
  receipts.by_slot.get(slot) else Receipt { serial: receipts.retired }
}

pub spec fn removals_in(postings: [Posting]) -> Int {
  postings.count(posting => posting.request is :remove)
}

// Whether each receipt that has been added is for a posting that hadn't been served or retired.
pub spec fn adds_only_for_new(receipts: Receipts, before: Receipts, postings: [Posting]) -> Bool {
  every slot, _ in receipts.by_slot {
    before.by_slot.has(slot)
      or any posting in postings { posting.slot == slot and posting.serial > before.retired }
  }
}

// Whether a posting is later than any that its slot has had served or retired, or has ahead of it
// here.
pub spec fn is_new(postings: [Posting], at: Int, receipts: Receipts) -> Bool {
  posting = postings.get(at) else return false
  posting.serial > receipt_of(receipts, posting.slot).serial and every earlier in 0..at {
    postings[earlier].slot != posting.slot or postings[earlier].serial < posting.serial
  }
}

pub spec fn are_the_new_ones(
  requests: SpecMap<Int, Request>,
  postings: [Posting],
  receipts: Receipts,
) -> Bool {
  every at: Int {
    requests.get(at) == if is_new(postings, at, receipts) { postings[at].request } else { none }
  }
}

// Whether each slot's receipt is for its latest posting, and is as it was if none of those is new.
pub spec fn has_opened(receipts: Receipts, before: Receipts, postings: [Posting]) -> Bool {
  (every posting in postings { receipt_of(receipts, posting.slot).serial >= posting.serial })
    and receipts.retired == before.retired
    and adds_only_for_new(receipts, before, postings)
    and every slot: Int {
      receipt = receipt_of(receipts, slot)
      receipt == receipt_of(before, slot)
        or (receipt.serial > receipt_of(before, slot).serial
          and any posting in postings { posting.slot == slot and posting.serial == receipt.serial })
    }
}

// Whether each answer is in its slot's receipt, unless that's for a later posting, and no receipt
// has changed but for a later one.
pub spec fn are_filed(
  answers: [Answered],
  postings: [Posting],
  before: Receipts,
  receipts: Receipts,
) -> Bool {
  (every answered in answers {
    postings.get(answered.position) is some(posting)
      and (receipt_of(receipts, posting.slot).serial > posting.serial
        or receipt_of(receipts, posting.slot)
          == Receipt { serial: posting.serial, answer: answered.answer })
  })
    and every slot: Int {
      receipt_of(receipts, slot) == receipt_of(before, slot)
        or receipt_of(receipts, slot).serial > receipt_of(before, slot).serial
    }
}
