test "the test for a true knot isn't fooled by curls, or by a knot with one crossing turned over" {
  colors = each(3, 5)
  expect not is_colorable([], colors)
  expect not is_colorable([:over(1), :under(1), :under(2), :over(2)], colors)
  for kind in Kind.all {
    for turned in 1..=kind.passes().size / 2 {
      passes = kind.passes().map(pass => match pass {
        :over(number) if number == turned => Pass.under(number)
        :under(number) if number == turned => Pass.over(number)
        else => pass
      })

      expect not is_colorable(passes, colors)
    }
  }
}

test "the test for a true knot still finds one that has a curl in it" {
  expect is_colorable(Kind.overhand.passes() + [:under(4), :over(4)], 3)
}
