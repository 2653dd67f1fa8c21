test "serials compare across the wrap" {
  expect compare(6, 5) == :newer
  expect compare(5, 6) == :older
  expect compare(5, 5) == :same
  expect compare(0, 4_294_967_295) == :newer
  expect compare(4_294_967_295, 0) == :older
}

test "half of the circle is the limit" {
  expect compare(2_147_483_657, 10) == :newer
  expect compare(2_147_483_658, 10) == :ambiguous
  expect compare(10, 2_147_483_658) == :ambiguous
  expect compare(2_147_483_659, 10) == :older
}

test "a serial is decimal digits that fit in 32 bits" {
  expect parse("0") == 0
  expect parse("4294967295") == 4_294_967_295
  expect parse(each("", "-1", "+1", " 1", "1x", "4294967296", "99999999999999999999")) is none
}
