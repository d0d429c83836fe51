import ./bikes { frontless, linked, longer_frame, rear_triangle, step_through }
import ./facing { facing_of }
import ./judging { goes_straight, report_on, rides }
import ./link { encode }

test "a bent fork rides" {
  front = "_tube-320-180-520-160_tube-370-370-520-160_tube-520-160-540-300_tube-540-300-580-350"
  expect report_on("{rear_triangle}{front}_handlebars-520-160") == rides
}

test "a penny-farthing rides with its saddle on the head, and handlebars there or on a stem" {
  frame = "bicycle_tube-220-350-520-160_tube-520-160-580-350_saddle-520-160_pedals-580-350"
  bars = each("_handlebars-520-160", "_tube-520-160-570-110_handlebars-570-110")
  expect report_on("{frame}{bars}") == rides
}

test "a bike doesn't steer at its pedals, and they're named for locking its fork" {
  scooter = "{rear_triangle}_tube-370-370-580-350_tube-580-350-520-130_handlebars-520-130"
  locked = "fork_locked: tube 4, tube 5, pedals, front wheel"
  expect report_on(scooter) == ["unbraced: tube 4, front wheel", locked, "passed: drive"]
  expect report_on("{scooter}_tube-370-370-520-130") == [locked, "passed: frame, drive"]
}

test "a bend in the down tube, the top tube or the fork doesn't free a locked fork" {
  bent_top_tube = "{frontless}_tube-311-182-420-215_tube-420-215-526-170_tube-580-350-526-170"
    + "_tube-526-170-514-130_tube-311-182-580-350"
  bent_fork = "{frontless}_tube-368-372-538-210_tube-580-350-540-300_tube-540-300-538-210"
    + "_tube-538-210-514-130_tube-368-372-580-350"
  longer_and_bent = "{longer_frame}_tube-526-170-540-300_tube-540-300-580-350_tube-450-300-580-350"
  (code, names) = each(
    (step_through, "tube 6, tube 8, pedals"),
    (bent_top_tube, "tube 6, tube 8, saddle"),
    (bent_fork, "tube 5, tube 8, pedals"),
    (longer_and_bent, "tube 11, tube 12"),
  )
  mirrored = linked(code).mirrored()
  expect report_on(code) == goes_straight(names)
  expect report_on(encode(mirrored)) == goes_straight(names)
  expect facing_of(linked(code)) == :right and facing_of(mirrored) == :left
}
