import system { FakeLog, FakeStdout }

test "only the last guest overcommits a node" {
  var stdout = FakeStdout.new()
  code = with Console = edit stdout, Log = FakeLog.new() { main() }
  output = stdout.out.utf8_lossy()
  expect code == 0 and output.count("may go 8 GiB over") == 1
  expect output.ends_with("Free GiB at the end: [-8, 0, 0, 0]\n")
}
