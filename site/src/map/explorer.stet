// The map that the inspector works on: it pans and zooms, and a click puts a place in the form.
import icons { Icon }
import page
import extra/gestures { Motion }
import ../form/editor
import ../state/work
import ../wording
import ./bands
import ./captions { Captioned }
import ./strip_map { StripMap }
import ./viewport { Scale, Viewport, margin }

pub view Explorer() {
  var width = 960.0

  // While this is none, the whole levee is shown, however long it becomes.
  var chosen: Viewport? = none
  var pointers = gestures.Pointers.new()
  var hover_x: F64? = none

  live length = work.survey.length()
  live shown = @chosen?.within(@length) else Viewport.whole(@length)
  live scale = Scale { shown: @shown, width: @width }
  live is_whole = @shown == Viewport.whole(@length)
  live hover_foot = @hover_x.map(x => @scale.aimed_foot(x, @length))

  task measure {
    await page.watch_rect("#explorer", box => if box is some(it) and it.width > 0.0 {
      @width = it.width
    })
  }

  task bring_preview_into_sight {
    restart on editor.preview?.placed.span.from

    span = editor.preview?.placed.span else return
    if not @scale.shows(span) {
      @chosen = Viewport { from: F64(span.from) - @shown.feet / 2.0, feet: @shown.feet }
    }
  }

  // The zoom comes first, since it may make the room for the move.
  fn follow(motion: Motion) {
    share = (motion.x - motion.dx - margin) / (@width - 2.0 * margin)
    zoomed = Scale { shown: @shown.zoomed(motion.scale, share, @length), width: @width }
    @chosen = zoomed.shown.moved(-motion.dx / zoomed.pixels_per_foot(), @length)
  }

  fn lift(pointer: PointerEvent) {
    if @pointers.lift(pointer) and bands.side_at(pointer.y) is some(side) {
      editor.point_at(side, @scale.aimed_foot(pointer.x, @length))
    }
  }

  // Turning the wheel by itself still scrolls the page.
  fn turn_wheel(wheel: PointerEvent) {
    motion = gestures.wheel(wheel)
    if motion.scale == 1.0 and motion.dx.abs() <= motion.dy.abs() { return }
    wheel.prevent_default()
    follow(motion)
  }

  fn press(key: KeyEvent) {
    follow(gestures.key(key, @width, bands.height) else return)
    key.prevent_default()
  }

  <section class="panel" aria-label="Map">
    <Captioned>
      <div
        id="explorer"
        tabindex="0"
        role="group"
        aria-label="Map of the levee"
        on.wheel={turn_wheel(event)}
        on.keydown={press(event)}
      >
        <StripMap
          ground={work.levee}
          report={work.report}
          standings={work.standings}
          scale={@scale}
          open_id={editor.open_id}
          preview={editor.preview}
          on.open={editor.open(value)}
          on.zoom_to={@chosen = Viewport.around(value, @length)}
          on.pointerdown={@pointers.press(event)}
          on.pointermove={
            @hover_x = if event.touch { none } else { event.x }
            if @pointers.move(event) is some(motion) { follow(motion) }
          }
          on.pointerup={lift(event)}
          on.pointercancel={@pointers.cancel(event)}
          on.pointerleave={@hover_x = none}
        >
          if @hover_foot is some(foot) {
            <path class="cursor" d="M{@scale.x(foot)} {bands.bank}V{bands.height}"/>
          }
        </StripMap>
      </div>
    </Captioned>
    <footer>
      <Hint foot={@hover_foot}/>
      <button class="ghost small" disabled={@is_whole} on.click={@chosen = none}>
        "Whole levee"
      </button>
      <button
        class="ghost icon small"
        aria-label="Zoom out"
        disabled={@is_whole}
        on.click={@chosen = @shown.zoomed(0.5, 0.5, @length)}
      >
        <Icon name={icons.minus}/>
      </button>
      <button
        class="ghost icon small"
        aria-label="Zoom in"
        disabled={not @shown.can_zoom_in()}
        on.click={@chosen = @shown.zoomed(2.0, 0.5, @length)}
      >
        <Icon name={icons.plus}/>
      </button>
    </footer>
  </section>
}

view Hint(foot: Int?) {
  <p class="hint">
    if foot is some(at) { <b>"{work.survey.label(at)}, {wording.feet(at)} along. "</b> }
    if editor.open_id is some(id) and not editor.is_locked {
      "Click a slope to move #{id}."
    } else {
      "Click a slope to record a finding there."
    }
    if foot is none {
      <span class="wide-only">" Dashes join findings that line up."</span>
    }
  </p>
}
