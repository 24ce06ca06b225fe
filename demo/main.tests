import system { FakeLog, FakeStdout }

test "the demo prints its report" {
  var stdout = FakeStdout.new()
  code = with Console = edit stdout, Log = FakeLog.new() { main() }
  expect code == 0
  expect stdout.out.utf8_lossy().trim() == """
    The chance that the hospital reaches the data center:
      budget 3: 99.2411% to 99.9085%
      budget 4: 99.8277% to 99.9077%
      budget 100: 99.9076% to 99.9076%
    What perfecting each cable would add:
      0.0598%  hospital to south
      0.0504%  hospital to north
      0.0325%  south to data center
      0.0218%  north to exchange
      0.0200%  exchange to data center
      0.0125%  south to exchange
      0.0104%  north to south
      0.0000%  north to school
    Three or fewer failures that would cut the hospital off:
      hospital to north, hospital to south
      exchange to data center, south to data center
      hospital to south, north to south, north to exchange
      north to exchange, south to exchange, south to data center
    """
}
