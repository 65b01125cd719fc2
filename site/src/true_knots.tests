import ./helpers { straight_body, tangle_of }

test "the test for a true knot isn't fooled by curls, or by a knot with one crossing turned over" {
  colors = each(3, 5)
  expect not is_colorable([], colors)
  expect not is_colorable([:over(1), :under(1), :under(2), :over(2)], colors)
  for kind in Kind.all {
    for turned in 1..=kind.passes().size / 2 {
      passes = kind.passes().map(pass => match pass {
        :over(number) if number == turned => Pass.under(number)
        :under(number) if number == turned => Pass.over(number)
        else => pass
      })

      expect not is_colorable(passes, colors)
    }
  }
}

test "the test for a true knot still finds one that has a curl in it" {
  expect is_colorable(Kind.overhand.passes() + [:under(4), :over(4)], 3)
}

test "in three dimensions, each knot's shape is tied, and is untied once it's pressed the wrong way" {
  expect tangle_of(straight_body().beads.map(Vector.of)) == :untied
  for kind in Kind.all {
    var places = laid_out(kind, 20).map(Vector.of)
    expect tangle_of(places) == :tied

    // This has the same picture, but each later strand lies on top.
    for bead, edit place in places { place.z = F64(bead) }
    expect tangle_of(places) == :untied
  }
}
