import system { FakeLog, FakeStdout }

test "each cycle stays within its budget as the table fills" {
  var stdout = FakeStdout.new()
  with Console = edit stdout, Log = FakeLog.new() { main() }
  expect stdout.out.utf8_lossy().trim() == """
    24 of 74 steps, 8 of 8 sensors kept, 0 queued
    24 of 74 steps, 16 of 16 sensors kept, 0 queued
    24 of 74 steps, 24 of 24 sensors kept, 0 queued
    24 of 74 steps, 32 of 32 sensors kept, 0 queued
    31 of 74 steps, 40 of 40 sensors kept, 1 queued
    42 of 74 steps, 48 of 48 sensors kept, 1 queued
    56 of 74 steps, 53 of 56 sensors kept, 4 queued
    50 of 74 steps, 53 of 64 sensors kept, 4 queued
    """
}
