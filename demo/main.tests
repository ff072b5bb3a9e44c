import system { FakeLog, FakeStdout }

test "the demo prints the plan for the three schools" {
  var stdout = FakeStdout.new()
  code = with Console = edit stdout, Log = FakeLog.new() { main() }
  expect code == 0
  expect stdout.out.utf8_lossy().lines() == [
    "           Packs                             Loose                       Short    Surplus",
    "Hillside   6 junior carton                   1 small, 1 medium           3 small  4 large",
    "Riverside  5 senior carton, 1 mixed bag      1 large                     -        3 small",
    "Lakeside   1 mixed bag                       7 small, 1 medium, 3 large  -        -",
    "Opened     4 mixed bag",
    "Left       2 junior carton, 1 senior carton  6 medium, 4 large",
  ]
}
