import system { FakeLog, FakeStdout }

test "the demo prints the shop's product card and its two layouts" {
  var stdout = FakeStdout.new()
  code = with Console = edit stdout, Log = FakeLog.new() { main() }
  expect code == 0

  printed = stdout.out.utf8_lossy()
  expect printed.lines().filter(line => not line.starts_with(" ")) == [
    "card(img, price) is in 3 pages",
    "body(nav(a, a), main, footer) is in 3 pages",
    "body(nav(a, a), main(card(img, h2, price)), footer) is in 2 pages",
  ]

  expect printed.contains("  sale: nodes [6, 7, 10]\n")
}
