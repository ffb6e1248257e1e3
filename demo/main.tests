import system { FakeLog, FakeStdout }

test "the swath waits until both of its tiles fit" {
  var stdout = FakeStdout.new()
  code = with Console = edit stdout, Log = FakeLog.new() { main() }
  expect code == 0
  expect stdout.out.utf8_lossy() == """
    Pass 1
      tile 1: 120 bytes at 0
      tile 2: 100 bytes at 120
      tile 3: 80 bytes at 220
      100 bytes left at 300
    Pass 2 frees tile 1
      tile 6: 40 bytes at 0
      tile 4: deferred
      tile 5: deferred
      80 bytes left at 40
    Pass 3 frees tiles 2 and 3
      tile 4: 112 bytes at 40
      tile 5: 108 bytes at 152
      140 bytes left at 260
    Tile 5 starts 5000 cm down
    Rejected: the block for key 1 at offset 0 was already freed, or was never allocated

    """
}
