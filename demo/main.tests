import system { FakeLog, FakeStdout }

test "the audit jumps the queue, and every job is done" {
  var stdout = FakeStdout.new()
  code = with Console = edit stdout, Log = FakeLog.new() { main() }
  expect code == 0
  expect stdout.out.utf8_lossy().starts_with("""
    8001 jobs are waiting
    the audit is now urgent
    the audit came out first
    the workers did 8000 jobs
    """)
}
