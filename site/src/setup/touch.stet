// Tells a finger that means to set a slider from one that's only scrolling the page. Two touches
// count: a tap on a page that's at rest, and a drag that begins sideways.
import extra/gestures { Pointers }

pub type Touch { fingers: Pointers, began_sideways: Bool? = none, has_stopped_page: Bool = false }

pub fn Touch.new() -> Touch { Touch { fingers: Pointers.new() } }

// A page coasts after a flick, and the tap that stops it is part of the scroll. A mouse is passed
// over, since it can't scroll by dragging.
pub fn Touch.land(edit self, pointer: PointerEvent, is_page_moving: Bool) {
  if not (pointer.touch or pointer.pen) { return }
  @fingers.press(pointer)
  (@began_sideways, @has_stopped_page) = (none, is_page_moving)
}

// Only the first motion decides, so a drag may then wander off the slider.
pub fn Touch.move(edit self, pointer: PointerEvent) {
  motion = @fingers.move(pointer) else return
  if @began_sideways is none { @began_sideways = motion.dx.abs() > motion.dy.abs() }
}

// Returns whether the finger meant to set the slider.
pub fn Touch.lift(edit self, pointer: PointerEvent) -> Bool {
  is_tap = @fingers.lift(pointer) and not @has_stopped_page
  is_tap or @began_sideways.take() == true
}

pub fn Touch.cancel(edit self, pointer: PointerEvent) { @fingers.cancel(pointer) }
