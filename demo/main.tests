import system { FakeStdout }

test "the true tally is confirmed from a sample, and the false one is counted and refuted" {
  var stdout = FakeStdout.new()
  _ = with Console = edit stdout, Log = system.FakeLog.new() { main() }
  (right, rest) = stdout.out.utf8_lossy().cut_text("If Bo really won:")
  expect right.contains("After 458 ballots") and right.ends_with("Ada's win is confirmed.\n")
  expect rest is some(wrong)
    and wrong.contains("Count everything")
    and wrong.contains("Ada beats Bo: refuted")
    and wrong.ends_with("Ada's win is not confirmed.\n")
}
