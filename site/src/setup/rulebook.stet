// The sample rules, with the distances that the engineer can change.
import extra/gestures
import ../rules/crossing { Distance, Distances, Rule, max_distance }
import ../rules/finding { Condition, Kind }
import ../state/work
import ../views/symbols { KindIcon, PriorityBadge }
import ../wording

pub view Rulebook() {
  live distances = work.current.distances

  <section class="panel setting">
    <h2>"Sample rules for lining up"</h2>
    <p>
      "When two findings on opposite sides are near enough, both go one step above the worse of them, and at least to the rule's level. These rules are examples, and no agency's standard."
    </p>
    for rule in Rule.all {
      pairs = work.report.crossings().count(it => it.rule == rule)
      <div class="rule">
        <h3>{rule.label}<span>"at least " <PriorityBadge priority={rule.floor}/></span></h3>
        <p>"{rule.pairs}. " <b>"{pairs.with_noun("pair", "pairs")} now."</b></p>
        <DistanceSlider
          name={rule.label}
          feet={@distances.of_rule(rule)}
          on.set={work.change(it => it.distances.of_rule(rule) = value)}
        />
      </div>
    }
    <div class="rule">
      <h3>"Same stretch"</h3>
      <p>
        "Findings this close are repaired together, on either side. "
        <b>"{work.report.stretches.size.with_noun("stretch", "stretches")} now."</b>
      </p>
      <DistanceSlider
        name="Same stretch"
        feet={@distances.same_stretch}
        on.set={work.change(it => it.distances.same_stretch = value)}
      />
    </div>
    <div>
      <button
        disabled={@distances == Distances {}}
        on.click={work.change(it => it.distances = Distances {})}
      >
        "Use the sample distances"
      </button>
    </div>
  </section>
}

// A drag is saved when it's let go, so that it's one step to undo.
//
// The browser moves the thumb to any finger that lands on a slider, and reports a change when the
// touch ends, even if it was a scroll. So a finger's distance is saved as it lifts from a tap or a
// sideways drag, and is otherwise dropped before that change comes.
view DistanceSlider(name: Str, feet: Distance, on.set: Distance) {
  var dragged: Distance? = none
  var fingers = gestures.Pointers.new()
  var began_sideways: Bool? = none
  var is_page_moving = false
  var has_stopped_page = false
  live shown = @dragged else feet

  // A page coasts after a flick, and the tap that stops it is part of the scroll.
  task follow_scrolling {
    loop {
      await Window.wait_for(["scroll"])
      @is_page_moving = true
      await Window.wait_for(["scrollend", "touchend"])
      @is_page_moving = false
    }
  }

  fn save() {
    if @dragged.take() is some(it) { on.set(it) }
  }

  fn land(pointer: PointerEvent) {
    if not (pointer.touch or pointer.pen) { return }
    @fingers.press(pointer)
    (@began_sideways, @has_stopped_page) = (none, @is_page_moving)
  }

  fn move(pointer: PointerEvent) {
    motion = @fingers.move(pointer) else return
    if @began_sideways is none { @began_sideways = motion.dx.abs() > motion.dy.abs() }
  }

  fn lift(pointer: PointerEvent) {
    is_tap = @fingers.lift(pointer) and not @has_stopped_page
    if is_tap or @began_sideways.take() == true { save() }
  }

  <div class="slider">
    <input
      type="range"
      aria-label="{name} distance"
      min="0"
      max={max_distance}
      step="5"
      value={@shown}
      on.input={@dragged = value}
      on.change={save()}
      on.blur={@dragged = none}
      on.pointerdown={land(event)}
      on.pointermove={move(event)}
      on.pointerup={lift(event)}
      on.pointercancel={
        @fingers.cancel(event)
        @dragged = none
      }
      on.touchend={@dragged = none}
      on.touchcancel={@dragged = none}
    />
    <output>"within {wording.feet(@shown)}"</output>
  </div>
}

pub view OwnPriorities() {
  <section class="panel setting">
    <h2>"What each finding is by itself"</h2>
    <div class="kinds">
      for kind in Kind.all {
        <div>
          <h3><KindIcon kind={kind}/>{kind.label}</h3>
          for it in Condition.all {
            if it.kind == kind { <p>{it.label}<PriorityBadge priority={it.priority}/></p> }
          }
        </div>
      }
    </div>
  </section>
}
