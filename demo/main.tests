import system { FakeLog, FakeStdout }

test "the demo solves its puzzles" {
  var stdout = FakeStdout.new()
  code = with Console = edit stdout, Log = FakeLog.new() { main() }
  lines = stdout.out.utf8_lossy().lines().map(line => "{line.trim()}")
  expect code == 0
  expect lines.has("x ≡ 301 (mod 420)")
  expect lines.has("92256259918212890625") and lines.has("7743740081787109376")
  expect lines.has("1787109376") and lines.has("It's one of 398 from there to a trillion")
  expect lines.has("By 1000, such a number can leave [0, 1, 376, 625]")
  expect lines.last_items(2) == ["x² ≡ 2 (mod 7)", "x ≡ 5 (mod 21)"]
}
