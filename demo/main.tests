test "a haircut leaves each remaining hair in one piece" {
  shaggy = grow(plant_hairs()[..900])
  trimmed = shaggy.trimmed()
  expect shaggy.strands.count() == 900
  expect 0 < trimmed.segments.size < shaggy.segments.size
  for i, segment in trimmed.segments {
    expect is_in_shape(segment.to)
    if trimmed.strands.starts.has(i) { continue }
    gap = segment.from - trimmed.segments[i - 1].to
    expect gap.x.abs() + gap.y.abs() < 1e-9
  }
}

test "plucking a hair moves no other, even by a bit" {
  hairs = plant_hairs()[..900]
  expect grow(hairs[1..]).segments == grow(hairs).segments[Int(hairs[0].length)..]
}
