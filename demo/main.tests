import system { FakeStdout }

test "the total survives huge amounts and a refusal" {
  var stdout = FakeStdout.new()
  with Console = edit stdout { main() }
  expect stdout.out.utf8_lossy().lines() == [
    "19.99: the total is 19.99, or about 20",
    "1e1000000000: the total is 1e1000000000 + 19.99, or about 1e1000000000",
    "1e-1000000000: not whole cents",
    "-7e500000000: the total is 1e1000000000 - 7e500000000 + 19.99, or about 1e1000000000",
    "3e900: refused, as the number needs more than its budget of 4 blocks",
    "-1e1000000000: the total is -7e500000000 + 19.99, or about -7e500000000",
    "70e499999999: the total is 19.99, or about 20",
    "80.01: the total is 100, or about 100",
    "the final total is 100.00",
    "the average of 6 amounts is 16.67",
  ]
}
