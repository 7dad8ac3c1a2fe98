// Names the levee's sides in a margin beside the map, since a finding can be anywhere on the map.
// A follow-up's map has a key under it.
import ../state/work
import ./bands

pub view Captioned(children: view()) {
  <div class="captioned">
    <div class="captions" aria-hidden="true">
      <Caption y={bands.pin_y(:riverside)}>"RIVERSIDE"</Caption>
      <Caption y={(bands.crown_top + bands.crown_bottom) / 2.0}>"CROWN"</Caption>
      <Caption y={bands.pin_y(:landside)}>"LANDSIDE"</Caption>
    </div>
    children()
    if work.is_follow_up {
      <p class="key">"A square pin and an outlined bar mark a finding that's Not revisited."</p>
    }
  </div>
}

view Caption(y: F64, children: view()) {
  <span class="caption" style.top="{100.0 * y / bands.height}%">children()</span>
}
