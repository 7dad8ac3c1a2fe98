// The levee's name and stationing.
import icons { Icon }
import ../rules/inspection { Inspection }
import ../rules/levee { Levee }
import ../rules/report { Report }
import ../rules/station
import ../rules/survey { Survey, max_reaches, reach_letter }
import ../state/safeguards { ask_before_leaving, confirm_overwrite }
import ../state/work
import ../views/text_setting { TextSetting }
import ../wording
import ./survey_draft { ReachDraft, describe_jump, drafts_of }

data Edit { rows: List<ReachDraft>, began_as: Survey }

// What's been typed and not saved. It lasts while other screens are looked at.
var edited: Edit? = none
var problem: Text? = none

live rows = @edited?.rows else drafts_of(work.survey)
pub live has_unsaved_work = @rows != drafts_of(work.survey)
live proposed: Survey? = survey_draft.read(@rows) catch _ { none }

task guard_typing {
  run while @has_unsaved_work

  await ask_before_leaving()
}

fn change_rows(change: fn(edit List<ReachDraft>)) {
  var changed = copy @rows
  change(edit changed)
  (@edited, @problem) = (Edit { rows: changed, began_as: @edited?.began_as else work.survey }, none)
}

pub fn discard() { (@edited, @problem) = (none, none) }

action apply() {
  skip if running

  line = survey_draft.read(@rows) catch it {
    @problem = it.message
    return
  }

  saved = work.latest().levee.survey
  if saved != @edited?.began_as {
    now = drafts_of(saved).map(it => "{it.first} to {it.last}").join(", ")
    if not await confirm_overwrite("The survey", now) { return }
  }

  work.change(it => it.levee.survey = copy line)
  discard()
  work.announce_saved("The survey is saved, and every finding has been placed again.")
}

fn rename(name: Str) {
  if not name.is_blank() { work.change(it => it.levee.name = name.trim()) }
}

pub view SurveyForm() {
  <section class="panel setting">
    <h2>"Stationing"</h2>
    <label>"Name of the levee" <TextSetting text={work.levee.name} on.set={rename(value)}/></label>
    <p>
      "List the reaches going downstream. Start a new one wherever the numbers jump, as they do where a levee has been rebuilt along a new line."
    </p>
    <form on.submit={apply()}>
      for index, row in @rows key index { <ReachRow index={index} row={row}/> }
      if @problem is some(message) { <p class="mistake" role="alert">{message}</p> }
      if @proposed is some(line) { <Outcome line={line}/> }
      <footer>
        <button
          type="button"
          class="ghost add"
          disabled={@rows.size >= max_reaches}
          on.click={change_rows(it => it.push(ReachDraft {}))}
        >
          <Icon name={icons.plus}/>"Add a reach"
        </button>
        if @edited is not none {
          <button type="button" class="ghost" on.click={discard()}>"Put back"</button>
        }
        <button class="primary" disabled={@edited is none}>"Save survey"</button>
      </footer>
    </form>
  </section>
}

view ReachRow(index: Size, row: ReachDraft) {
  name = "Reach {reach_letter(index)}"
  back = station.read(@rows.get(index - 1)?.last else "")

  if back is some(from) and station.read(row.first) is some(to) {
    <p class="jump">{describe_jump(from, to)}</p>
  }
  <div class="reach">
    <b>{name}</b>
    <input
      aria-label="{name} starts at"
      inputmode="tel"
      placeholder="0+00"
      value={row.first}
      on.input={change_rows(it => it[index].first = copy value)}
    />
    "to"
    <input
      aria-label="{name} ends at"
      inputmode="tel"
      placeholder="0+00"
      value={row.last}
      on.input={change_rows(it => it[index].last = copy value)}
    />
    <button
      type="button"
      class="ghost icon"
      aria-label="Remove {name}"
      disabled={@rows.size == 1}
      on.click={change_rows(it => _ = it.remove(index))}
    >
      <Icon name={icons.x}/>
    </button>
  </div>
}

// Says what saving would do, before it's done.
view Outcome(line: Survey) {
  live held =
    Report.of(Inspection { ..work.current, levee: Levee { ..work.levee, survey: line } }).held
  live newly_held =
    @held.filter(it => not work.report.held.any(other => other.finding == it.finding))

  <p class="outcome" role="status">
    "That's {wording.feet(line.length())} of levee on the ground."
    if not @newly_held.is_empty() {
      <b>
        " Saving leaves {@newly_held.map(it => "#{it.finding.id}").join(", ")} to be clarified."
      </b>
    }
  </p>
}
