import ./judging { report_on }
import ./link { encode }

test "each bike in the gallery gets its own report" {
  expect oddities().map(oddity => report_on(encode(oddity.drawing)).join("; ")) == [
    "undriven: pedals, chain; chain_on_fork: chain; passed: frame",
    "passed: frame, drive, steering",
    "fork_locked: tube 5, tube 7, front wheel; passed: frame, drive",
    "unbraced: tube 4, front wheel; passed: drive, steering",
    "passed: frame, drive, steering",
    "chain_on_fork: chain 2; passed: frame, drive",
  ]
}
