test "zooming keeps the ground under the pointer where it is" {
  expect Viewport.whole(6000).zoomed(2.0, 0.25, 6000) == Viewport { from: 750.0, feet: 3000.0 }
}

test "the map can't leave the levee, or zoom in for ever" {
  expect Viewport { from: 5900.0, feet: 500.0 }.within(6000)
    == Viewport { from: 5500.0, feet: 500.0 }
  expect Viewport { from: 900.0, feet: 500.0 }.zoomed(0.01, 0.5, 6000) == Viewport.whole(6000)
  expect Viewport.whole(6000).zoomed(1000.0, 0.5, 6000) == Viewport { from: 2950.0, feet: 100.0 }
  expect Viewport.around(Span { from: 0, to: 5 }, 40) == Viewport.whole(40)
}

test "feet and pixels convert both ways" {
  scale = Scale { shown: Viewport { from: 1000.0, feet: 2000.0 }, width: 1056.0 }
  expect (scale.x(1000), scale.x(3000)) == (28.0, 1028.0)
  expect scale.foot_at(528.0, 6000) == 2000
  expect scale.step(80.0) == 200
}
