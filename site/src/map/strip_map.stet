// The levee drawn as a straight strip, with each finding on its own slope.
import page
import ../rules/crossing { Crossing }
import ../rules/levee { Levee }
import ../rules/report { Report }
import ../views/symbols { KindIcon }
import ./bands
import ./ground { Ground, Rulers }
import ./marks { Pin }
import ./viewport { Scale, Viewport }

pub view StripMap(ground: Levee, findings: Report) {
  var width = 960.0
  live length = ground.survey.length()
  live scale = Scale { shown: Viewport.whole(@length), width: @width }
  live pins = marks.pins(findings, @scale)
  live tags = marks.tags(findings, @scale)

  task measure {
    await page.watch_rect("#strip-map", box => if box is some(it) and it.width > 0.0 {
      @width = it.width
    })
  }

  <div id="strip-map" class="map" role="group" aria-label="Map of the levee">
    <svg width="100%" height={bands.height} aria-hidden="true">
      <Ground scale={@scale} length={@length}/>
      for tag in @tags {
        left = @scale.x(tag.span.from) - 4.0
        <g data-priority={tag.priority}>
          <rect
            class="stretch"
            x={left}
            y="42"
            width={@scale.x(tag.span.to) + 4.0 - left}
            height={bands.landside_toe - 42.0}
            rx="3"
          />
          <path class="leader" d="M{tag.x} 28L{@scale.anchor(tag.span)} 42"/>
        </g>
      }
      <Rulers line={ground.survey} scale={@scale}/>
      for sign in marks.signs(ground, @scale) {
        <path class="landmark" d="M{sign.x} {bands.landmarks - 13.0}l5 9h-10z"/>
        if sign.label_x is some(x) {
          <text class="landmark-name" x={x} y={bands.landmarks + 10.0}>{sign.name}</text>
        }
      }
      for i, found in findings.crossings() key i { <Link found={found} scale={@scale}/> }
      for i, pin in @pins key i { <Bar pin={pin} scale={@scale}/> }
    </svg>
    for tag in @tags {
      <span class="tag" data-priority={tag.priority} style.left="{tag.x}px">
        if tag.has_room { "{tag.number} · {tag.priority.label}" } else { "{tag.number}" }
      </span>
    }
    for pin in @pins key "{pin.finding.id} {pin.span.from}" {
      <span
        class="pin"
        class.unclear={pin.priority is none}
        data-priority={pin.priority}
        style.left="{pin.x}px"
        style.top="{bands.pin_y(pin.finding.side)}px"
      >
        <KindIcon kind={pin.finding.condition.kind}/>
        <b>
          if pin.priority is none { "{pin.finding.id}?" } else { "{pin.finding.id}" }
        </b>
      </span>
    }
  </div>
}

// A finding's true extent, with a line out to its pin. A very short one is widened to be seen.
view Bar(pin: Pin, scale: Scale) {
  width = max(F64(pin.span.length()) * scale.pixels_per_foot(), 4.0)

  <g
    class="finding"
    class.unclear={pin.priority is none}
    data-priority={pin.priority}
    data-finding={pin.finding.id}
  >
    <path
      class="leader"
      d="M{pin.x} {bands.pin_y(pin.finding.side)}L{scale.anchor(pin.span)} {pin.bar_y}"
    />
    <rect
      x={scale.middle(pin.span) - width / 2.0}
      y={pin.bar_y - 4.5}
      width={width}
      height="9"
      rx="2"
    />
  </g>
}

// The line through the embankment between two findings, from the nearest point of each.
view Link(found: Crossing, scale: Scale) {
  (upper, lower) = (found.riverside.span, found.landside.span)
  meeting = (max(upper.from, lower.from) + min(upper.to, lower.to)) / 2
  (top_x, bottom_x) =
    (scale.x(meeting.clamp(upper.from, upper.to)), scale.x(meeting.clamp(lower.from, lower.to)))
  (top, bottom) = (bands.lane_y(:riverside, 0), bands.lane_y(:landside, 0))

  <path
    class="link"
    data-priority={found.priority()}
    d="M{top_x} {top}C{top_x} {bands.crown_bottom} {bottom_x} {bands.crown_top} {bottom_x} {bottom}"
  />
}
