// The report for the district's engineer, laid out to be printed.
import browser
import icons { Icon }
import locale
import ../map/captions { Captioned }
import ../map/strip_map { StripMap }
import ../map/viewport { Scale, Viewport }
import ../rules/crossing { Rule }
import ../rules/span { Span }
import ../state/work
import ../views/held { HeldNotice }
import ../views/text_setting { TextSetting }
import ../views/totals { Totals }
import ../wording
import ./since { SinceLastInspection }
import ./spreadsheet
import ./stretch_card { StretchCard }

pub view ReportSheet(on.open: Int) {
  live length = work.survey.length()
  live stretches = work.report.stretches
  live worst_first = work.report.worst_first()

  <div class="tools">
    <button
      on.click={Files.download(
        File([spreadsheet.write(work.current)], wording.file_name(work.current, "csv"))
      )}
    >
      <Icon name={icons.sheet}/>"Download for a spreadsheet"
    </button>
    <button class="primary" on.click={Window.print()}><Icon name={icons.printer}/>"Print"</button>
  </div>
  <div class="sheet panel">
    <header>
      <hgroup>
        <p class="kicker">"Inspection after high water · For the district engineer"</p>
        <h2>{work.levee.name}</h2>
        <p>
          "Station {wording.stations(Span { from: 0, to: @length }, work.survey)}, {wording.feet(@length)} on the ground"
        </p>
      </hgroup>
      if not work.report.held.is_empty() { <p class="stamp">"Draft"</p> }
    </header>
    <CoverFields/>
    <Totals report={work.report}/>
    <HeldNotice on.open={on.open(value)}/>
    <div class="drawing">
      <Captioned>
        <div inert>
          <StripMap
            ground={work.levee}
            report={work.report}
            standings={work.standings}
            scale={Scale { shown: Viewport.whole(@length), width: 900.0 }}
          />
        </div>
      </Captioned>
    </div>
    <SinceLastInspection/>
    <h2>"Repair stretches, worst first"</h2>
    for index in @worst_first {
      if @stretches.get(index) is some(stretch) {
        <StretchCard number={index + 1} stretch={stretch} ground={work.levee}/>
      }
    }
    if @stretches.is_empty() {
      <p class="muted">"No findings have been placed, so there are no stretches."</p>
    }
    <Method/>
  </div>
}

view CoverFields() {
  live cover = work.current.cover

  <div class="cover">
    <label>
      "Inspector"
      <TextSetting
        text={@cover.inspector}
        on.set={work.change(it => it.cover.inspector = copy value)}
      />
    </label>
    <label>
      "Date"
      <input type="date" value={@cover.date} on.change={work.change(it => it.cover.date = value)}/>
      if @cover.date is some(date) { <span class="date">{locale.date(date)}</span> }
    </label>
    <label>
      "High water"
      <TextSetting
        text={@cover.high_water}
        on.set={work.change(it => it.cover.high_water = copy value)}
      />
    </label>
  </div>
}

// A printed report has to stand by itself, so it carries the distances that it was made with.
view Method() {
  distances = work.current.distances
  reaches = Rule.all.map(rule => "{rule.label}, {wording.feet(distances.of_rule(rule))}").join("; ")

  <p class="method">
    "These priorities come from sample rules, and don't replace an engineer's judgment. "
    "Findings on opposite sides line up within these distances: {reaches}. "
    "Findings share a stretch if they line up or are within {wording.feet(distances.same_stretch)}. "
    "Each damaged foot is counted once, whichever side it's on. "
    "It's to repair if a finding that's Routine or worse, after any raise, lies on it, and to watch if only Watch findings do. "
    "A repair length is the feet to repair, and leaves out the feet to watch. "
    "Each foot to repair is at the priority of the worst finding that lies on it. "
    "A letter after a station names its reach, where the number is used more than once."
  </p>
}
