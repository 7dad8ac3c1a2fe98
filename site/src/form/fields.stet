// The finding form's fields: what was found, and where.
import ../rules/finding { Condition, Kind, Side }
import ../rules/levee { Direction, Levee }
import ../views/symbols { KindIcon }
import ./draft { Draft, Field, Mistake }
import ./station_field { StationInput, WhichPlace }

pub view Fields(edit draft: Draft, ground: Levee, mistake: Mistake?) {
  <div class="kinds" role="group" aria-label="Kind of finding">
    for kind in Kind.all {
      <button
        type="button"
        aria-pressed={@draft.condition.kind == kind}
        on.click={if @draft.condition.kind != kind { @draft.choose_kind(kind) }}
      >
        <KindIcon kind={kind}/>{kind.label}
      </button>
    }
  </div>
  <select aria-label="Condition" value={edit @draft.condition}>
    for it in Condition.all {
      if it.kind == @draft.condition.kind {
        <option value={it.name}>"{it.label} ({it.priority.label})"</option>
      }
    }
  </select>
  <div class="segmented" role="group" aria-label="Side">
    for side in Side.all {
      <button type="button" aria-pressed={@draft.side == side} on.click={@draft.side = side}>
        {side.label}
      </button>
    }
  </div>
  <div class="segmented" role="group" aria-label="How the position is given">
    <button
      type="button"
      aria-pressed={@draft.method == :station}
      on.click={@draft.method = :station}
    >
      "By station"
    </button>
    <button
      type="button"
      aria-pressed={@draft.method == :landmark}
      disabled={ground.landmarks.is_empty()}
      on.click={@draft.method = :landmark}
    >
      "From a landmark"
    </button>
  </div>
  if @draft.method == :landmark {
    <FromLandmark draft={edit @draft} ground={ground} mistake={mistake}/>
  }
  <div class="pair">
    if @draft.method == :station {
      <label>
        "Starts at station"
        <StationInput
          id="field-station"
          draft={edit @draft.station}
          aria-invalid={is_about(mistake, :station)}
          on.retype={@draft.is_unsure = false}
        />
      </label>
    }
    <label>
      "Length in feet"
      <input
        id="field-length"
        inputmode="numeric"
        autocomplete="off"
        placeholder="going downstream"
        aria-invalid={is_about(mistake, :length)}
        value={edit @draft.length}
      />
    </label>
  </div>
  if @draft.method == :station {
    <WhichPlace draft={edit @draft.station} ground={ground} on.choose={@draft.is_unsure = false}>
      <label>
        <input
          type="radio"
          name="place"
          aria-label="Not sure yet"
          checked={@draft.is_unsure}
          on.change={(@draft.is_unsure, @draft.station.chosen) = (true, none)}
        />
        <span><b>"Not sure yet"</b><small>"Hold it until it's clarified"</small></span>
      </label>
    </WhichPlace>
  }
  if mistake is some(it) { <p class="mistake" role="alert">{it.message}</p> }
  <textarea
    aria-label="Note"
    rows="1"
    placeholder="Note (optional)"
    value={edit @draft.note}
  ></textarea>
}

view FromLandmark(edit draft: Draft, ground: Levee, mistake: Mistake?) {
  <div class="pair">
    <label>
      "Distance in feet"
      <input
        id="field-distance"
        inputmode="numeric"
        autocomplete="off"
        aria-invalid={is_about(mistake, :distance)}
        value={edit @draft.distance}
      />
    </label>
    <select aria-label="Direction" value={edit @draft.direction}>
      for it in Direction.all { <option value={it.name}>"{it.name} of"</option> }
    </select>
  </div>
  <select
    id="field-landmark"
    aria-label="Landmark"
    aria-invalid={is_about(mistake, :landmark)}
    value={edit @draft.landmark}
  >
    <option value="">"Choose a landmark…"</option>
    for it in ground.landmarks { <option value={it.id}>{it.name}</option> }
  </select>
}

fn is_about(mistake: Mistake?, field: Field) -> Bool { mistake?.field == field }
