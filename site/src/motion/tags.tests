import ../rules/part { Point }

test "tags for two parts in one place are stacked" {
  tag = Tag { name: "saddle", at: Vector(0.0, 100.0) }
  expect spread_out([tag, tag]).map(it => it.at.svg()) == ["65 100", "65 130"]
}

test "a tag for low pedals isn't pushed off the sheet by the rear wheel's" {
  wheel = Tag { name: "rear wheel", at: Vector(220.0, 479.0) }
  pedals = Tag { name: "pedals", at: Vector(300.0, 452.0) }
  expect spread_out([wheel, pedals])[1].at.distance(pedals.at) < 15.0
}

test "every tag is whole, on the sheet and clear of the others" (places: List<Point>) {
  if places.is_empty() { return }

  // No fault blames more than the 33 parts in the largest box.
  names: List<Text> = List.filled(24, "tube 24") + List.filled(9, "handlebars 2")
  tags = spread_out(List.filled_by(names.size, index => Tag {
    name: names[index],
    at: Vector.at(places[index % places.size]),
  }))

  expect tags.map(tag => tag.name) == names
  for index, tag in tags {
    expect tag.width() / 2.0 <= tag.at.x <= F64(sheet_width) - tag.width() / 2.0
    expect row_height / 2.0 <= tag.at.y <= F64(sheet_height) - row_height / 2.0
    expect not tags[..index].any(other => overlap(tag, other))
  }
}
