// The levee drawn as a straight strip, with each finding on its own slope.
import ../rules/crossing { Crossing, Rated }
import ../rules/levee { Levee }
import ../rules/priority { Priority }
import ../rules/report { Report }
import ../rules/span { Span }
import ../rules/standing { Standing }
import ../views/symbols { KindIcon }
import ../wording
import ./bands
import ./ground { Ground, Rulers }
import ./marks { Pin, Tag }
import ./viewport { Scale }

// `preview` is a finding that hasn't been saved yet. Other handlers go to the ground, under the
// pins.
pub view StripMap(
  ground: Levee,
  report: Report,
  standings: [Standing],
  scale: Scale,
  open_id: Int? = none,
  preview: Rated? = none,
  on.open: Int,
  on.zoom_to: Span,
  children: view(),
  ...svg,
) {
  live all_pins = marks.all_pins(standings)
  live pins = marks.pins_in_sight(@all_pins, scale)
  live tags = marks.tags(report, scale)
  live is_crowded =
    @pins.any(it => it.x is none) or @tags.size < report.stretches.count(it => scale.shows(it.span))

  <div class="map">
    <svg viewBox="0 0 {scale.width} {bands.height}" aria-hidden="true" ...>
      <Ground scale={scale} length={ground.survey.length()}/>
      for tag in @tags { <Shading tag={tag} scale={scale}/> }
      <Rulers line={ground.survey} scale={scale}/>
      <Landmarks ground={ground} scale={scale}/>
      for i, found in report.crossings() key i {
        is_previewed = preview is not none
          and [found.riverside, found.landside].any(it => it.finding.id == open_id)
        if not is_previewed { <Link found={found} scale={scale}/> }
      }
      for i, pin in @pins key i { <Bar pin={pin} scale={scale}/> }
      if preview is some(rated) { <Ghost rated={rated} scale={scale}/> }
      children()
    </svg>
    for tag in @tags {
      <button
        class="plain tag"
        aria-label="Zoom to stretch {tag.number}, {tag.priority.label}"
        data-tip="Stretch {tag.number}: {wording.stations(tag.span, ground.survey)}"
        data-priority={tag.priority}
        style.left="{100.0 * tag.x / scale.width}%"
        on.click={on.zoom_to(tag.span)}
      >
        if tag.has_room { "{tag.number} · {tag.priority.label}" } else { "{tag.number}" }
      </button>
    }
    if @is_crowded {
      <p class="crowded">"Only the worst are labeled at this scale."</p>
    }
    for pin in @pins key "{pin.standing.finding.id} {pin.span.from}" {
      id = pin.standing.finding.id
      <PinButton pin={pin} scale={scale} is_open={id == open_id} on.open={on.open(id)}/>
    }
  </div>
}

view Shading(tag: Tag, scale: Scale) {
  (left, top) = (scale.x(tag.span.from) - 4.0, bands.bank - 8.0)

  <g data-priority={tag.priority}>
    <rect
      class="stretch"
      x={left}
      y={top}
      width={scale.x(tag.span.to) + 4.0 - left}
      height={bands.landside_toe - top}
      rx="3"
    />
    <path class="leader" d="M{tag.x} 28L{scale.anchor(tag.span)} {top}"/>
  </g>
}

view Landmarks(ground: Levee, scale: Scale) {
  for sign in marks.signs(ground, scale) {
    <path class="landmark" d="M{sign.x} {bands.landmarks - 13.0}l5 9h-10z"/>
    if sign.label_x is some(x) {
      <text class="landmark-name" x={x} y={bands.landmarks + 10.0}>{sign.name}</text>
    }
  }
}

// A held finding's worst case decides whether it gets a pin, but doesn't color or name it.
fn shown_priority(pin: Pin) -> Priority? {
  if pin.standing.is_held() { none } else { pin.standing.priority }
}

view PinButton(pin: Pin, scale: Scale, is_open: Bool, on.open) {
  x = pin.x else return
  finding = pin.standing.finding
  status = if pin.is_not_revisited() { ", Not revisited" } else { "" }
  name = "{wording.title(finding)}, {shown_priority(pin)?.label else "if it's here"}{status}"

  <button
    class="plain pin"
    class.unclear={pin.standing.is_held()}
    class.not-revisited={pin.is_not_revisited()}
    aria-label={name}
    aria-current={is_open}
    data-tip={name}
    data-priority={shown_priority(pin)}
    style.left="{100.0 * x / scale.width}%"
    style.top="{100.0 * bands.pin_y(finding.side) / bands.height}%"
    on.click={on.open()}
  >
    <KindIcon kind={finding.condition.kind}/>
    <b>
      if pin.standing.is_held() { "{finding.id}?" } else { "{finding.id}" }
    </b>
  </button>
}

// A finding's true extent, with a line out to its pin. A very short one is widened to be seen.
view Bar(pin: Pin, scale: Scale) {
  finding = pin.standing.finding
  width = max(F64(pin.span.length()) * scale.pixels_per_foot(), 4.0)

  <g
    class="finding"
    class.unclear={pin.standing.is_held()}
    class.not-revisited={pin.is_not_revisited()}
    data-priority={shown_priority(pin)}
    data-finding={finding.id}
  >
    if pin.x is some(x) {
      <path
        class="leader"
        d="M{x} {bands.pin_y(finding.side)}L{scale.anchor(pin.span)} {pin.bar_y}"
      />
    }
    <rect
      x={scale.middle(pin.span) - width / 2.0}
      y={pin.bar_y - 4.5}
      width={width}
      height="9"
      rx="2"
    />
  </g>
}

view Ghost(rated: Rated, scale: Scale) {
  span = rated.placed.span
  width = F64(span.length()) * scale.pixels_per_foot() + 14.0
  y = bands.lane_y(rated.placed.finding.side, 0)

  for i, found in rated.crossings key i { <Link found={found} scale={scale}/> }
  <rect
    class="ghost"
    data-priority={rated.priority}
    x={scale.middle(span) - width / 2.0}
    y={y - 9.0}
    width={width}
    height="18"
    rx="7"
  />
}

// The line through the embankment between two findings, from the nearest point of each.
view Link(found: Crossing, scale: Scale) {
  (upper, lower) = (found.riverside.span, found.landside.span)
  meeting = (max(upper.from, lower.from) + min(upper.to, lower.to)) / 2
  (top_x, bottom_x) =
    (scale.x(meeting.clamp(upper.from, upper.to)), scale.x(meeting.clamp(lower.from, lower.to)))
  (top, bottom) = (bands.lane_y(:riverside, 0), bands.lane_y(:landside, 0))

  <path
    class="link"
    data-priority={found.priority()}
    d="M{top_x} {top}C{top_x} {bands.crown_bottom} {bottom_x} {bands.crown_top} {bottom_x} {bottom}"
  />
}
