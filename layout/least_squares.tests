test "it follows Rosenbrock's curved valley to the bottom" {
  found = minimize([vec2(-1.2, 1.0)], 1.0, points => {
    p = points[0]
    [
      Residual {
        value: 10.0 * (p.y - p.x * p.x),
        slopes: [Slope { point: 0, rate: vec2(-20.0 * p.x, 10.0) }],
      },
      Residual { value: 1.0 - p.x, slopes: [Slope { point: 0, rate: vec2(-1.0, 0.0) }] },
    ]
  })

  expect (found[0] - vec2(1.0, 1.0)).length() < 1e-9
}

test "wishes that conflict meet in the middle, and a point that nothing pulls stays put" {
  found = minimize([vec2(9.0, 0.0), vec2(5.0, 5.0)], 1.0, points => {
    [1.0, 3.0].map(x => Residual {
      value: points[0].x - x,
      slopes: [Slope { point: 0, rate: vec2(1.0, 0.0) }],
    })
  })

  expect found[0].x.is_near(2.0, 1e-4) and found[1] == vec2(5.0, 5.0)
}
