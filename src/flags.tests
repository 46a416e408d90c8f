// Near a lightness of 50, the difference of two grays is close to that of their lightnesses.
fn gray(target: F64, average: F64) -> Reading {
  Reading {
    target: Lab { lightness: target, a: 0.0, b: 0.0 },
    average: Lab { lightness: average, a: 0.0, b: 0.0 },
  }
}

const limits = Limits { tolerance: 1.0, similar: 2.0 }

expect judge([], limits) == []
expect judge([gray(50.0, F64.nan())], limits)[0].is_off_target

test "similarity goes by what was measured, and doesn't chain" {
  judged = judge([gray(50.0, 50.0), gray(70.0, 51.5), gray(52.5, 53.0), gray(70.0, 70.0)], limits)
  expect judged.map(flags => flags.is_off_target) == [false, true, false, false]
  expect judged.map(flags => copy flags.lookalikes) == [[1], [0, 2], [1], []]
}

test "twins name each other, and not themselves" {
  judged = judge([gray(50.0, 50.0), gray(50.0, 50.0)], limits)
  expect judged.map(flags => copy flags.lookalikes) == [[1], [0]]
}
