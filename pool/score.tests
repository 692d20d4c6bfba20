expect Score.of(10, 4) > Score.of(12, 5)
expect Score.of(10, 4) == Score.of(5, 2)
expect Score.of(0, 1) < Score.of(1, Int.max_value())

test "the closest quotients are told apart" {
  most = Int.max_value()
  expect Score.of(most - 1, most) > Score.of(most - 2, most - 1)
  expect Score.of(1, most) < Score.of(1, most - 1)
}

type Amount = Int where it >= 0
type Divisor = Int where it > 0

test "scores compare as cross products do" (a: Amount, b: Divisor, c: Amount, d: Divisor) {
  expect (Score.of(a, b) < Score.of(c, d)) == (i128(a) * d < i128(c) * b)
}
