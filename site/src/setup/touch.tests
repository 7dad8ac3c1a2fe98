fn finger(x: F64, y: F64) -> PointerEvent {
  PointerEvent { x, y, client_x: x, client_y: y, touch: true, id: 1 }
}

// Lands a finger at (0, 0), moves it through these points, and lifts it.
fn sets_slider(edit touch: Touch, path: [(F64, F64)], is_page_moving: Bool = false) -> Bool {
  var pointer = finger(0.0, 0.0)
  touch.land(pointer, is_page_moving)
  for (x, y) in path {
    pointer = finger(x, y)
    touch.move(pointer)
  }

  touch.lift(pointer)
}

test "the tap that stops a coasting page sets nothing, but the next tap does" {
  var touch = Touch()
  expect not sets_slider(edit touch, [], is_page_moving: true)
  expect sets_slider(edit touch, [])
}

test "a drag sets the slider only if it begins sideways, even on a coasting page" {
  var touch = Touch()
  is_moving = each(false, true)
  expect sets_slider(edit touch, [(40.0, 5.0), (40.0, 200.0)], is_page_moving: is_moving)
  expect not sets_slider(edit touch, [(5.0, 40.0), (200.0, 40.0)], is_page_moving: is_moving)
}

test "a mouse is left to the browser" {
  var touch = Touch()
  mouse = PointerEvent {}
  touch.land(mouse, false)
  expect not touch.lift(mouse)
}
