test "a half can be written as labels write it" {
  expect parse(each("½", "1/2", ".5", "0.5", "0,5", " 0.50 ")) == 1
  expect parse(each("1½", "1 ½", "1 1/2", "1.5", "1,5")) == 3
  expect parse(each("12", "12.0")) == 24
}

test "anything else is refused, and never rounded" {
  expect parse(each("", "one", "-1", "-0.5", "0.25", "1.55", "1/4", "1-2")) is none
  expect parse(each("11/2", "1,500", "1.5.5", "1 1", "99999999999999999999")) is none
}

test "an amount reads back as it's shown" (count: Count) { expect parse(number(count)) == count }

expect [0, 1, 2, 3].map(phrase) == ["0 tablets", "½ tablet", "1 tablet", "1½ tablets"]
