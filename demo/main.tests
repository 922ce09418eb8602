import system { FakeLog, FakeStdout }

test "the demo prints what README.md shows" {
  var stdout = FakeStdout.new()
  code = with Console = edit stdout, Log = FakeLog.new() { main() }
  expect code == 0
  expect stdout.out.utf8_lossy().lines() == [
    "pay 425050 from SALES to HQ",
    "pay 80000 from HQ to PAYROLL",
    "held back 90000 for CLIENTS: the two entities are a blocked pair",
    "SALES ends at 0",
    "PAYROLL ends at 50000",
    "CLIENTS ends at 90000",
    "HQ ends at 1345050",
  ]
}
