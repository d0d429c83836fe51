import ./sketch { Slip, misremembered }

test "a link gives back the drawing that it was made from" (
  challenge: Challenge,
  slips: List<Slip>,
) {
  drawing = misremembered(challenge, slips)
  expect decode(encode(drawing)) == drawing
}

test "a link to something that couldn't be drawn is refused" {
  expect decode(each("", "tricycle", "bicycle_", "bicycle_bell-1-1")) is none
  expect decode("bicycle_{each("saddle-801-1", "saddle-1-461", "saddle-1-x", "hinge-1-1")}") is none
  expect decode("bicycle_{each("tube-1-1", "saddle-1-1-2-2", "saddle-1-1_saddle-2-2")}") is none
}
