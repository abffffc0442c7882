import ../rules/examples { ladder_at }

// The middle of the gel is halfway between these, so it has its rungs at 120, 220 and so on.
fn tilted(amount: F64) -> Warp {
  calibration =
    Calibration.of([ladder_at(200), ladder_at(1000, lead: 40)]) else panic("it's usable")
  Warp { calibration, amount }
}

test "each rung is drawn level with the middle's, and the wells stay put" {
  expect tilted(1.0).stretch_at(200).to_screen(300.0) == 320.0
  expect tilted(1.0).stretch_at(1000).to_screen(340.0) == 320.0
  expect tilted(0.5).stretch_at(1000).to_screen(340.0) == 330.0
  expect tilted(1.0).stretch_at(200).to_screen(76.0) == 76.0
}

test "a point on the screen leads back to the depth that's drawn there" (
  x: frame.Across,
  depth: frame.Depth,
) {
  stretch = tilted(1.0).stretch_at(x)
  expect stretch.to_photo(stretch.to_screen(F64(depth))).is_near(F64(depth), 1e-9)
}
