test "crowded letters are spread evenly about their dots" {
  expect spread([100, 100, 100, 40], 14) == [114, 100, 86, 40]
  expect spread([100, 96], 14) == [105, 91]
  expect spread([], 14) == []
}
