fn thresholds(peak: Int) -> List<Int> { Scale.up_to(peak).bands.map(band => band.least) }

test "the bands fit the playtest's size" {
  expect thresholds(each(0, 1)) == [1]
  expect thresholds(3) == [1, 2, 3]
  expect thresholds(64) == [1, 2, 4, 8, 16, 32]
}

test "the peak gets the lightest color, and no two bands are alike" (peak: u16) {
  scale = Scale.up_to(peak)
  expect scale.color(max(Int(peak), 1)) == palette.heat[5]
  expect scale.bands.all(band => scale.bands.count(other => other.color == band.color) == 1)
}
