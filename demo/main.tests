import system { FakeLog, FakeStdout }

test "the demo shows mirrors, a refused write and a bank switch" {
  var stdout = FakeStdout.new()
  code = with Console = edit stdout, Log = FakeLog.new() { main() }
  expect code == 0
  expect stdout.out.utf8_lossy().lines() == [
    "0000-1fff RAM",
    "8000-bffd ROM",
    "bffe-bffe ROM",
    "bfff-bfff ROM",
    "c000-ffff ROM",
    "RAM cell 5 is at 0005, 0805, 1005, 1805",
    "reading from 1804 gives 004200",
    "writing from 1ffe fails: address 8192 is unmapped",
    "reading from 1ffe still gives 0000",
    "switching to bank 2 affects 8000-bffd, bfff-bfff",
    "reading from bffd gives 02990203",
    "pulling the cartridge out affects 8000-ffff",
  ]
}
