// The odd bikes that README.md links to under its limits, and the reports that they get.
import ./bikes { linked, rear_triangle, unchained }
import ./facing { facing_of }
import ./judging { goes_straight, report_on, rides }

test "the checks don't look at shape, so README.md's girder, square and low ride" {
  girder = "bicycle_tube-220-350-380-370_tube-220-350-320-180_tube-380-370-320-180"
    + "_tube-320-180-520-160_tube-380-370-520-160_tube-520-160-580-350_tube-380-370-573-328"
    + "_saddle-320-180_pedals-380-370_handlebars-520-160_chain-380-370-220-350"
  square = "bicycle_tube-220-350-380-370_tube-220-350-320-180_tube-380-370-520-160"
    + "_tube-320-180-520-160_tube-520-160-580-350_saddle-320-180_pedals-220-350_handlebars-520-160"
  low = "{rear_triangle}_tube-345-275-520-160_tube-520-160-580-350_handlebars-532-198"
  expect report_on(each(girder, square, low)) == rides
}

test "a saddle isn't blamed for moving the head, in README.md's seated" {
  seated = "bicycle_tube-220-350-380-370_tube-220-350-320-180_tube-380-370-320-180"
    + "_tube-320-180-520-160_tube-380-370-535-207_tube-520-160-535-207_tube-535-207-580-350"
    + "_saddle-520-160_pedals-380-370_handlebars-520-160_chain-380-370-220-350"
  expect report_on(seated) == [
    "unbraced: tube 4, tube 5, tube 6, front wheel",
    "handlebars_astray: handlebars",
    "passed: drive",
  ]
}

test "a spare tube at a fork's bend isn't named for the collapse, in README.md's bracket" {
  bent = "bicycle_tube-220-350-370-370_tube-220-350-320-190_tube-370-370-320-190_saddle-320-190"
    + "_pedals-370-370_chain-370-370-220-350_tube-320-190-520-160_tube-370-370-520-160"
    + "_handlebars-520-160_tube-520-160-540-290_tube-540-290-580-350"
  expect report_on(bent) == rides
  expect report_on("{bent}_tube-540-290-610-260")
    == ["unbraced: tube 6, front wheel", "handlebars_astray: handlebars", "passed: drive"]
}

test "two common slips turn a bike round, and neither is named, in README.md's backward" {
  backward = "{unchained}_tube-368-372-580-350_chain-368-372-580-350"
  expect facing_of(linked(backward)) == :left
  expect report_on(backward) == goes_straight("tube 1, tube 2")
}
