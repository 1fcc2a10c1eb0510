import system { FakeLog, FakeStdout }

test "the demo prints the shop's fees" {
  var stdout = FakeStdout.new()
  with Console = edit stdout, Log = FakeLog.new() { main() }
  expect stdout.out.utf8_lossy() == """
    Norway pays 18, and Peru pays 12
    Served and cheap: everything except ["AQ", "AU", "NZ", "NO"]
    Served and costly: only ["AU", "NZ", "NO"]
    Highest fee by region: 10 except Map \{ "Oceania": 30 }
    After a price cut: 4 except Map \{ "DE": 0, "AU": 25, "NZ": 30 }

    """
}
