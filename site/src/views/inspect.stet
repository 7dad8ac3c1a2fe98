// The screen that the inspector works in.
import ../form/editor { Editor }
import ../map/strip_map { StripMap }
import ../state/work
import ./totals { Totals }

pub view Inspect() {
  <div class="inspect">
    <div class="overview">
      <Totals findings={work.report}/>
      <section class="panel" aria-label="Map">
        <StripMap ground={work.levee} findings={work.report}/>
      </section>
    </div>
    <aside><Editor/></aside>
  </div>
}
