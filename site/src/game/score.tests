import ./days { Day }

test "stars go by par" {
  expect [3, 4, 5, 6, 8].map(selves => stars(Day.saturday.par, selves)) == [3, 3, 2, 1, 1]
}
