fn shares_of(newtons: Size, sizes: [Size]) -> List<Int> {
  share_out(newtons, sizes.map(size => Portion { size, x: 0 })).map(share => share.newtons)
}

test "shares that would all round the same way still add up" {
  expect shares_of(1000, [1, 1, 1]) == [333, 334, 333]
  expect shares_of(2, [5, 0, 5, 5, 0]) == [1, 0, 0, 1, 0]
  expect shares_of(0, [0, 0]) == [0, 0]
}
