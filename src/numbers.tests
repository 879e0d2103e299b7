test "a whole number reads the same with its zeros and ones misread" (number: Size) {
  expect whole("{number}") == number
  expect whole("{number}".replace("0", "O").replace("1", "l")) == number
}

test "only digits that fit make a whole number" {
  expect whole("9223372036854775807") == Int.max_value()
  expect whole(each("", "1o", "I", "1.5", "-1", "9223372036854775808")) is none
}

test "a fraction is taken off the end" {
  expect final_fraction("12¾") == (Fraction { numerator: 3, denominator: 4 }, 2)
  expect final_fraction("l/l6") == (Fraction { numerator: 1, denominator: 16 }, 0)
  expect final_fraction(each("", "12", "121/2", "0/2", "1/0", "/2", "1/", "1/2.5")) is none
}
