// A field for a station, which asks which place is meant when the number is used more than once.
import ../rules/levee { Levee }
import ../rules/station
import ../rules/survey { Choice, Facing, reach_letter }
import ../wording
import ./draft { StationDraft }

pub view StationInput(edit draft: StationDraft, on.retype, ...input) {
  <input
    inputmode="tel"
    autocomplete="off"
    placeholder="like 48+20"
    value={edit @draft.text}
    on.input={
      @draft.chosen = none
      on.retype()
    }
    ...
  />
}

// Nothing is chosen to begin with, since a default would be a guess. `children` are more options,
// which don't suit a place that's only being confirmed: with no answer, it would be taken as meant.
pub view WhichPlace(edit draft: StationDraft, ground: Levee, on.choose, children: view()) {
  live places = @draft.options(ground.survey)

  number = station.read(@draft.text) else return

  if @places.is_empty() { return }
  <fieldset class="which-place">
    <legend>
      if @places.size == 1 {
        "Confirm the place"
      } else {
        "This station occurs in {@places.size} places. Which one?"
      }
    </legend>
    for foot in @places {
      choice = Choice { foot, among: @places }
      facing = if ground.survey.station_at(foot, :back) == number { Facing.back } else { :ahead }
      reach = "Reach {reach_letter(ground.survey.reach_at(foot, facing))}"
      <label>
        <input
          type="radio"
          name="place"
          aria-label={reach}
          checked={@draft.chosen == choice}
          on.change={
            @draft.chosen = copy choice
            on.choose()
          }
        />
        <span>
          <b>{reach}</b>", {wording.feet(foot)} along"
          <small>{wording.bearings(foot, ground) else ""}</small>
        </span>
      </label>
    }
    if @places.size > 1 { children() }
  </fieldset>
}
