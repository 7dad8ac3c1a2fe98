import widgets/toasts
import ./state/work
import ./views/inspect { Inspect }

view Page() {
  <div class="app">
    <header>
      <img src="/icon.svg" alt="" width="40" height="40"/>
      <hgroup><h1>{work.levee.name}</h1><p>"Levee Inspection Report"</p></hgroup>
    </header>
    <main><Inspect/></main>
    <toasts.ToastList/>
  </div>
}
