// A waiter gets its item, though another caller is stuck or stopped. tests/waiting.tests has the
// rest of waiting.
import sim
import /test/support { SlowCleanup, wait_once }

with Pool = new_pool()

test "a waiter that's woken and never runs keeps another from an item for 50 ms at most" {
  sim.set_max_delay(0ms)
  queue = Queue.new()
  var inserter = queue.join()
  (is_dozing, does_leave) = (each(false, true), each(false, true))
  var stuck: Caller? = queue.join()
  (inserted_at, removal) = tasks.all(
    () => {
      _ = tasks.sleep(1s)
      if is_dozing {
        inserter.insert(0, 0)
        expect inserter.remove() is not none
        _ = tasks.sleep(1ms)
      }

      if stuck is some(caller) {
        expect caller.look_for_item(if is_dozing { :doze(caller.lease.id) } else { :sleep })
          == :nothing
      }

      inserter.insert(1, 10)
      if does_leave { stuck = none }
      Clock.monotonic()
    },
    () => wait_once(queue),
  )

  expect removal == :item(Item { priority: 1, value: 10 })
  expect Clock.monotonic() - inserted_at == if is_dozing and not does_leave { 49ms } else { 0ms }
}

// Each of these leaves something in the queue that only its caller would undo.
type Stage = posted | napping | given_batch | served_batch | recalling | asleep | dozing

// Does the first part of a removal, and is then stopped. Its cleanups take 2 s.
fn stop_at(queue: Queue, stage: Stage) {
  tasks.isolated(() => {
    doomed = queue.join()
    recall = Recall { store: queue.store, id: Pool.new_recall_id(queue.store) }
    _slow = SlowCleanup.new(2s)
    if stage is not :asleep | :dozing { doomed.post(:remove) }
    match stage {
      :posted => {}
      :napping => _ = Pool.begin_nap(queue.desk, doomed.slot)
      :given_batch => _ = doomed.read_slots(doomed.take_over())
      :served_batch => _ = doomed.serve_undelivered()
      :recalling => _ = Pool.begin_recall(queue.store, recall.id)
      :asleep => _ = doomed.look_for_item(:sleep)
      :dozing => _ = doomed.look_for_item(:doze(doomed.lease.id))
    }

    panic("on purpose")
  }) catch tasks.StopReport(_) {}
}

test "wherever a caller is stopped, the rest go on as if it had left" (
  patience: Patience,
  max_solo_calls: u8,
  is_waiter_dozing: Bool,
) {
  sim.set_max_delay(0ms)
  sim.allow_panics(1)
  stage = each(Stage.all)
  queue = Queue.new(options_with(patience, max_solo_calls))
  var inserter = queue.join()
  (_, removal, _) = tasks.all(
    () => {
      _ = tasks.sleep(1s)
      if is_waiter_dozing { expect inserter.withdraw(inserter.insert(0, 0)) is not none }
      _ = tasks.sleep(20ms)
      expect sim.panic_count() == 1 and Pool.retire never called
      start = Clock.monotonic()
      inserter.insert(1, 10)
      expect Clock.monotonic() - start <= 1ms
      _ = tasks.sleep(1ms)
      expect Pool.look_for_item returned some(:item(_))
      queue.close()
    },
    () => wait_once(queue),
    () => {
      _ = tasks.sleep(1010ms)
      stop_at(queue, stage)
    },
  )

  expect removal == :item(Item { priority: 1, value: 10 })
}
