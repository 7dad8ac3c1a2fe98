// The screen that the inspector works in.
import ../form/editor { Editor }
import ../map/explorer { Explorer }
import ../state/work
import ./finding_table { FindingTable }
import ./held { HeldNotice }
import ./totals { Totals }

pub view Inspect() {
  <div class="inspect">
    <div class="overview">
      <Totals report={work.report}/>
      <Explorer/>
      <HeldNotice on.open={editor.open(value)}/>
    </div>
    <aside><Editor/></aside>
    <section class="listing panel" aria-labelledby="findings-title">
      <h2 id="findings-title">"Findings"</h2>
      <FindingTable/>
    </section>
  </div>
}
