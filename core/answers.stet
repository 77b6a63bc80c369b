// The answers to a batch's requests, in the order that they took effect. Each names its request by
// its position in the batch.
import ./batch { Answer, Request }
import ./model { Model }

pub data Answered { position: Int, answer: Answer }

pub type Answers {
  pub readonly list: List<Answered> = [],
  pub readonly start: ProofOnly<Model> = proof_only(Model {}),
  pub readonly is_closed: ProofOnly<Bool> = proof_only(false),
  // The queue at the start, and then after each answer.
  models: ProofOnly<List<Model>> = proof_only([Model {}]),
  // The request at each position.
  pub readonly requests: ProofOnly<SpecMap<Int, Request>> = proof_only(SpecMap()),
}
  claim @models.size == @list.size + 1 and identical(@models[0], @start)
  // A queue that took the requests one at a time, in this order, could have given these answers.
  claim every at, answered in @list {
    @requests.get(answered.position) is some(request)
      and @models[at].may_answer(@is_closed, request, answered.answer, @models[at + 1])
  }

pub spec fn Answers.end(self) -> Model { @models[@list.size] }

pub spec fn Answers.count_for(self, position: Int) -> Int {
  @list.count(each => each.position == position)
}

// Whether every request has one answer, and there are no others.
pub spec fn Answers.is_complete(self) -> Bool {
  every position: Int { @count_for(position) == Int(@requests.has(position)) }
}

// Whether every removal got an item with this priority or a better one.
pub spec fn Answers.removed_only_up_to(self, priority: Int) -> Bool {
  every each in @list {
    if each.answer is :removed(got) { got is some(item) and item.priority <= priority }
  }
}

pub fn Answers.new() -> Answers { Answers {} }

// Forgets the last batch's answers, and keeps their memory.
pub fn Answers.begin(
  edit self,
  start: ProofOnly<Model>,
  is_closed: ProofOnly<Bool>,
  requests: ProofOnly<SpecMap<Int, Request>>,
) {
  claim @list.is_empty()
    and identical(@start, start)
    and identical(@end(), start)
    and @is_closed == is_closed
    and identical(@requests, requests)

  @list.clear()
  @start = start
  @is_closed = is_closed
  @models = proof_only([start])
  @requests = requests
}

pub fn Answers.add(edit self, position: Int, answer: Answer, after: ProofOnly<Model>) {
  proved require @requests.get(position) is some(request)
    and @end().may_answer(@is_closed, request, answer, after)
  claim identical(@end(), after)
  claim every other: Int {
    @count_for(other) == (old self).count_for(other) + Int(other == position)
  }

  claim every priority: Int {
    if (old self).removed_only_up_to(priority) {
      @removed_only_up_to(priority)
        or (answer is :removed(got) and not (got is some(item) and item.priority <= priority))
    }
  }

  @list.push(Answered { position, answer })
  @models = proof_only(@models + [after])
}

pub proof fn Answers.are_of_the_right_kinds(self) {
  claim every each in @list {
    @requests.get(each.position) is some(request)
      and (request is :remove) == (each.answer is :removed(_))
  }
}
