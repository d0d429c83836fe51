import ./bikes { tandem }
import ./judging { report_on }

test "a tandem's chain between its pedals isn't blamed for an undriven wheel" {
  (drive, timing) = ("_chain-268-375-125-355", "_chain-478-375-268-375")
  (code, names) = each(
    (tandem.replace(drive, ""), "pedals 1, pedals 2, missing chain"),
    (tandem.replace(drive, "_chain-268-375-211-185"), "pedals 1, pedals 2, chain 1"),
    (tandem.replace(timing, ""), "pedals 2, missing chain"),
  )
  expect report_on(code) == ["undriven: {names}", "passed: frame, steering"]
}
