import ./refusals { Refusal }

test "a number that's given twice counts once" {
  expect numbers_in(parse("1,4-6,5")) == [1, 4, 5, 6]
  expect numbers_in(parse("9,3-3,2-5,03,4-7")) == [2, 3, 4, 5, 6, 7, 9]
}

test "anything but numbers and ranges is refused by name" {
  part = each("", "x", "-1", "1-", "1-2-3", "+1", " 1", "1.0", "9223372036854775808")
  expect parse("1,{part}") fails Refusal {
    reason: "'{part}' isn't a repair's number, or a range of them such as 4-6",
  }
}

expect parse("1,6-4") fails Refusal { reason: "the range 6-4 runs backwards" }
