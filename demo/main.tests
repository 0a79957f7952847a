import system { FakeLog, FakeStdout }

test "the demo tells its story" {
  var stdout = FakeStdout.new()
  code = with Console = edit stdout, Log = FakeLog.new() { main() }
  expect code == 0
  expect stdout.out.utf8_lossy().trim_end() == """
    finale/
      otter/ (2 names)
        walk.anim, 50000 bytes
      script.txt, 20 bytes
    pilot/
      otter/ (2 names)
        walk.anim, 50000 bytes

    The walk is in both episodes, and is counted once:
      /pilot: 50000 bytes
      /finale: 50020 bytes
      /: 50020 bytes

    The finale can't go inside the otter, even by the pilot's path:
      that would put a folder inside itself

    A handle goes up the way that it came:
      from /pilot/otter to /pilot
      from /finale/otter to /finale

    The otter is freed after its last parent and handle:
      at first, 1928 blocks are free
      without the pilot, 1929
      with only a handle, 1929
      once that's closed, 2028
    """
}
