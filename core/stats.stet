// Counts what a queue's combiners have done.
import ./batch { Work }

pub data Stats {
  // `batch_sizes[n]` is the number of batches that had n requests. It ends at the largest.
  batch_sizes: List<Size> = [0],
  // How many calls were in no batch, since their callers served them alone.
  solo_calls: Size = 0,
  // How many inserts went straight to a remover, without entering the heap.
  matched: Size = 0,
  // How many batches rebuilt the heap.
  rebuilds: Size = 0,
  // How many times a caller was the combiner, and the most batches that one served in a turn.
  turns: Size = 0,
  longest_turn: Size = 0,
}

pub fn Stats.batches(self) -> Int { @batch_sizes.sum() }

pub fn Stats.requests(self) -> Int { @solo_calls + @batched_requests() }

pub fn Stats.batched_requests(self) -> Int {
  var total = 0
  for size, batches in @batch_sizes { total += size * batches }
  total
}

// Returns 0 before the first batch.
pub fn Stats.largest_batch(self) -> Int {
  @batch_sizes.find_last_where(batches => batches > 0) else 0
}

// Returns 0 before the first batch.
pub fn Stats.mean_batch(self) -> F64 {
  if @batches() == 0 { 0.0 } else { F64(@batched_requests()) / F64(@batches()) }
}

pub Stats is Shown {
  fn text(self) -> Text {
    "{@solo_calls} solo calls, {@batched_requests()} requests in {@batches()} batches "
      + "(mean {@mean_batch().to_fixed(2)}, largest {@largest_batch()}), {@matched} matched, "
      + "{@rebuilds} rebuilds, {@turns} turns (longest {@longest_turn})"
  }
}

pub fn count_batch(edit stats: Stats, size: Size, work: Work) {
  if size >= stats.batch_sizes.size { stats.batch_sizes.grow_to(size + 1, 0) }
  stats.batch_sizes[size] += 1
  stats.matched += work.matched
  stats.rebuilds += Int(work.has_rebuilt)
}

// Called for each batch of a turn, even one that turns out to be empty. The first is number 1.
pub fn count_turn(edit stats: Stats, number_in_turn: Size) {
  stats.turns += Int(number_in_turn == 1)
  stats.longest_turn = max(stats.longest_turn, number_in_turn)
}
