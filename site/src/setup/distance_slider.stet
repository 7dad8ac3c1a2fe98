// A slider for one of the rules' distances, which no scroll can change.
import ../rules/crossing { Distance, max_distance }
import ../wording
import ./touch { Touch }

// A drag is saved when it's let go, so that it's one step to undo.
pub view DistanceSlider(name: Str, feet: Distance, on.set: Distance) {
  var dragged: Distance? = none
  live shown = @dragged else feet

  <div class="slider">
    <ScrollSafeRange
      label="{name} distance"
      feet={@shown}
      on.slide={@dragged = value}
      on.settle={if @dragged.take() is some(it) { on.set(it) }}
      on.abandon={@dragged = none}
    />
    <output>"within {wording.feet(@shown)}"</output>
  </div>
}

// The browser moves the thumb to any finger that lands on a slider, and may report a change when
// the touch ends, even if it was a scroll. So a slide that was meant is settled as the finger
// lifts, and any other is abandoned before that change comes.
view ScrollSafeRange(label: Str, feet: Distance, on.slide: Distance, on.settle, on.abandon) {
  var touch = Touch()
  live scrolling = page_scrolling()

  <input
    type="range"
    aria-label={label}
    min="0"
    max={max_distance}
    step="5"
    value={feet}
    on.input={on.slide(value)}
    // The mouse and the keyboard need nothing more than these two.
    on.change={on.settle()}
    on.blur={on.abandon()}
    // These three pick out a tap or a sideways drag.
    on.pointerdown={@touch.land(event, @scrolling.is_under_way)}
    on.pointermove={@touch.move(event)}
    on.pointerup={if @touch.lift(event) { on.settle() }}
    // A swipe up or down, which the browser has taken over as a scroll.
    on.pointercancel={
      @touch.cancel(event)
      on.abandon()
    }
    // The tap that stops a coasting page, and a second finger that lands during a scroll. That one
    // sends no pointer events, so it's heard only as it lifts or is called off.
    on.touchend={on.abandon()}
    on.touchcancel={on.abandon()}
  />
}

// A page that's coasting after a flick is still scrolling.
helper page_scrolling() {
  pub var is_under_way = false

  task follow {
    loop {
      await Window.wait_for(["scroll"])
      @is_under_way = true
      await Window.wait_for(["scrollend", "touchend"])
      @is_under_way = false
    }
  }
}
