import ./gallery { gallery_of }

// The bars that aren't empty, in a chart of one visitor.
fn bars_holding(bias: Bias) -> List<Bar> {
  bars(gallery_of([bias])).filter(bar => bar.visitors != 0)
}

test "a bar runs from its own start to just below the next, and the last also has 80.0" {
  (bias, from) = each(
    (-400, -400),
    (-351, -400),
    (-350, -350),
    (-1, -50),
    (0, 0),
    (199, 150),
    (200, 200),
    (749, 700),
    (750, 750),
    (799, 750),
    (800, 750),
  )
  expect bars_holding(bias) == [Bar { from, visitors: 1 }]
}

test "a chart has 24 bars, which count the biases that round down to them" (biases: List<Bias>) {
  starts = biases.map(bias => min(bias.floor_div(50) * 50, 750))
  expect bars(gallery_of(biases)) == List.filled_by(24, at => {
    from = -400 + 50 * at
    Bar { from, visitors: starts.count(start => start == from) }
  })
}
