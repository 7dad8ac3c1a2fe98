// Which part of the levee the map shows, and where each foot of it is drawn.
import ../rules/span { Span }

// Pixels that are left clear at each end of the map.
pub const margin = 28.0

const closest_feet = 100.0

pub data Viewport { from: F64, feet: F64 }

pub fn Viewport.whole(length: Int) -> Viewport { Viewport { from: 0.0, feet: F64(length) } }

// Shows a span with some ground on either side of it.
pub fn Viewport.around(span: Span, length: Int) -> Viewport {
  feet = F64(span.length()) * 1.5 + 400.0
  Viewport { from: F64(span.from + span.to) / 2.0 - feet / 2.0, feet }.within(length)
}

// The nearest viewport that shows nothing past the levee's ends.
pub fn Viewport.within(self, length: Int) -> Viewport {
  feet = min(max(@feet, closest_feet), F64(length))
  Viewport { from: @from.clamp(0.0, F64(length) - feet), feet }
}

// Zooms in by a factor, about a point that's a share of the way across.
pub fn Viewport.zoomed(self, factor: F64, share: F64, length: Int) -> Viewport {
  feet = Viewport { from: 0.0, feet: @feet / factor }.within(length).feet
  Viewport { from: @from + (@feet - feet) * share, feet }.within(length)
}

pub fn Viewport.moved(self, feet: F64, length: Int) -> Viewport {
  Viewport { ..self, from: @from + feet }.within(length)
}

pub fn Viewport.can_zoom_in(self) -> Bool { @feet > closest_feet }

// A viewport that's drawn at some width in pixels.
pub data Scale { shown: Viewport, width: F64 }

pub fn Scale.pixels_per_foot(self) -> F64 { max(@width - 2.0 * margin, 1.0) / @shown.feet }

pub fn Scale.x(self, foot: Int) -> F64 { margin + (F64(foot) - @shown.from) * @pixels_per_foot() }

pub fn Scale.middle(self, span: Span) -> F64 { (@x(span.from) + @x(span.to)) / 2.0 }

pub fn Scale.foot_at(self, x: F64, length: Int) -> Int {
  (@shown.from + (x - margin) / @pixels_per_foot()).round().to_int_clamped(0, length)
}

// The foot that's pointed at, rounded as finely as a pointer can be aimed.
pub fn Scale.aimed_foot(self, x: F64, length: Int) -> Int {
  step = @step(1.0)
  min((@foot_at(x, length) + step / 2) / step * step, length - 1)
}

pub fn Scale.shows(self, span: Span) -> Bool { @x(span.to) >= 0.0 and @x(span.from) <= @width }

// The middle of the part of a span that's in sight, which is where its pin points.
pub fn Scale.anchor(self, span: Span) -> F64 {
  (max(@x(span.from), 0.0) + min(@x(span.to), @width)) / 2.0
}

// The smallest round number of feet that takes up at least this many pixels.
pub fn Scale.step(self, pixels: F64) -> Int {
  var power = 1
  loop {
    for multiple in [1, 2, 5] {
      if F64(power * multiple) * @pixels_per_foot() >= pixels { return power * multiple }
    }

    power *= 10
  }
}
