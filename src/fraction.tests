expect "{parse("10/242")}" == "10/242"
expect "{parse(" 007 / 15 ")}" == "7/15"
expect "{parse("2")}" == "2/1"
expect "{parse("10/242").lowest_terms()}" == "5/121"
expect parse("0/5") fails :zero_numerator
expect parse(each("5/0", "0/0")) fails :zero_denominator

expect parse(
  each("", "/", "1/", "/2", "-1/2", "1/-2", "+1/2", "0.5", "1/2/3", "1 1/2", "½")
) fails :malformed

test "a fraction may have any number of digits" {
  text = "1/{"9".repeat(6000)}"
  expect "{parse(text)}" == text
}
