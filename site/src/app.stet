import ./map/strip_map { StripMap }
import ./state/work
import ./views/totals { Totals }

view Page() {
  <main class="flow">
    <h1>{work.levee.name}</h1>
    <Totals findings={work.report}/>
    <div class="panel"><StripMap ground={work.levee} findings={work.report}/></div>
  </main>
}
