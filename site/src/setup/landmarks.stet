// The things that distances are measured from.
import icons { Icon }
import unicode
import widgets/dialog
import ../form/draft { StationDraft }
import ../form/station_field { StationInput, WhichPlace }
import ../rules/levee { Landmark }
import ../rules/station
import ../rules/survey { Mark }
import ../state/safeguards { ask_before_leaving, confirm_overwrite }
import ../state/work
import ../wording

pub view Landmarks() {
  var is_adding = false
  var editing: Landmark? = none

  <section class="panel setting">
    <h2>"Landmarks"</h2>
    <p>
      "A finding can be given as a distance from any of these. If one is moved, its findings move with it."
    </p>
    <ul class="list" tabindex="-1">
      for it in work.levee.landmarks { <LandmarkRow landmark={it} on.edit={@editing = it}/> }
    </ul>
    <div>
      <button on.click={@is_adding = true}><Icon name={icons.plus}/>"Add a landmark"</button>
    </div>
    if @is_adding {
      <LandmarkDialog key={0} landmark={none} on.close={@is_adding = false}/>
    }
    if @editing is some(it) {
      <LandmarkDialog key={it.id} landmark={it} on.close={@editing = none}/>
    }
  </section>
}

view LandmarkRow(landmark: Landmark, on.edit) {
  live foot: Int? = work.survey.locate(landmark.mark) catch _ { none }
  live users = work.current.measured_from(landmark.id)

  fn remove() {
    id = landmark.id
    work.change(it => it.remove_landmark(id))
  }

  <li>
    <div>
      {landmark.name}
      <small>
        if @foot is some(at) {
          "{work.survey.label(at)}, {wording.feet(at)} along"
        } else {
          <b>"{station.write(landmark.mark.station)} has no clear place"</b>
        }
        if not @users.is_empty() { " · used by {@users.map(it => "#{it.id}").join(", ")}" }
      </small>
    </div>
    <span>
      <button class="ghost icon" aria-label="Edit {landmark.name}" on.click={on.edit()}>
        <Icon name={icons.pencil}/>
      </button>
      <button
        class="ghost icon"
        aria-label="Remove {landmark.name}"
        disabled={not @users.is_empty()}
        on.click={remove()}
      >
        <Icon name={icons.x}/>
      </button>
    </span>
  </li>
}

data Refusal { message: Text }

fn checked_name(typed: Str, id: Int?) -> Text {
  name = unicode.trim(typed)
  if name.is_empty() { fail Refusal { message: "Give the landmark a name." } }
  if work.levee.landmarks.any(
    it => it.id != id and unicode.name_key(it.name) == unicode.name_key(name)
  ) {
    fail Refusal { message: "Another landmark has that name." }
  }

  name
}

fn checked_mark(typed: StationDraft) -> Mark {
  mark = typed.mark() catch it { fail Refusal { message: it.message } }
  _ = work.survey.locate(mark) catch problem {
    match problem {
      :no_such_station => fail Refusal { message: wording.missing(mark.station, work.survey) }
      :unclear(_) => fail Refusal { message: "Choose which place you mean." }
    }
  }

  mark
}

view LandmarkDialog(landmark: Landmark?, on.close) {
  var name: Text = landmark?.name else ""
  var place = landmark.map(it => StationDraft.of(it.mark)) else StationDraft {}
  var problem: Text? = none
  var is_touched = false

  task guard_typing {
    run while @is_touched

    await ask_before_leaving()
  }

  action save() {
    skip if running

    id = landmark?.id
    ground = work.latest().levee
    (checked, mark) = (checked_name(@name, id), checked_mark(@place)) catch it {
      @problem = it.message
      return
    }

    if ground.landmarks.first_where(it => it.id == id) is some(newer) and newer != landmark {
      now = "{newer.name}, at {station.write(newer.mark.station)}"
      if not await confirm_overwrite("This landmark", now) { return }
    }

    work.change(it => it.put_landmark(id, checked, mark))
    await on.close()
  }

  <dialog.AlertDialog aria-label="Landmark" on.close={on.close()}>
    <form on.submit={save()} on.input={(@problem, @is_touched) = (none, true)}>
      <h2>
        if landmark is none { "Add a landmark" } else { "Edit the landmark" }
      </h2>
      <label>"Name" <input autofocus value={edit @name}/></label>
      <label>"Station" <StationInput draft={edit @place}/></label>
      <WhichPlace draft={edit @place} ground={work.levee}/>
      if @problem is some(message) { <p class="mistake" role="alert">{message}</p> }
      <footer>
        <button type="button" class="ghost" on.click={on.close()}>"Cancel"</button>
        <button class="primary">"Save landmark"</button>
      </footer>
    </form>
  </dialog.AlertDialog>
}
