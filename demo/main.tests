import system { FakeDisk, FakeLog, FakeStdout }

with Fs, Disk, FileInfo, FileControl = FakeDisk.new()

test "the demo sends five short spans for the mark, and saves a preview" {
  var stdout = FakeStdout.new()
  code = with Console = edit stdout, Log = FakeLog.new() { main() }
  expect code == 0

  printed = stdout.out.utf8_lossy()
  expect printed.starts_with("full frame: 8192 bytes in 64 lines\n")
  expect printed.count("send bytes") == 5
  expect io.read("watch.ppm").starts_with("P6\n768 768\n255\n")
}
