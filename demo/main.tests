import system { FakeLog, FakeStdout }

test "the titles stop, one product's delay doesn't reach another, and a sweep rescues a kind" {
  var stdout = FakeStdout.new()
  code = with Console = edit stdout, Log = FakeLog.new() { main() }
  expect code == 0
  expect stdout.out.utf8_lossy() == """
    Titles: 0 bytes saved for an index of 16,392, stopped after 1,024 blocks
    Notices: 959,712 bytes saved for an index of 72, worth searching after 10,000 blocks
    Size tables: 1,644,704 bytes saved for an index of 264, worth searching after 10,000 blocks
    Linen shirt no. 0: Ships in 9 days (1 holder)
    Linen shirt no. 3: Ships in 2 days (3,333 holders)
    Brands' tables: 4,144 bytes saved for an index of 16,392, stopped after 1,024 blocks
    9,976 blocks are unindexed, and a sweep would free 8,976 of them, or 1,578,704 bytes
    Swept from 1,878,920 bytes to 316,608
    Brands' tables: 1,582,848 bytes saved for an index of 16,392, worth searching after 1,024 blocks

    """
}
