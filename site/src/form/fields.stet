// The finding form's fields: what was found, and where.
import ../rules/finding { Condition, Kind, Side }
import ../rules/levee { Direction, Levee }
import ../views/symbols { KindIcon }
import ./draft { Draft, Field, Mistake }
import ./station_field { StationInput, WhichPlace }

pub view Fields(edit entry: Draft, ground: Levee, mistake: Mistake?) {
  <div class="kinds" role="group" aria-label="Kind of finding">
    for kind in Kind.all {
      <button
        type="button"
        aria-pressed={@entry.condition.kind == kind}
        on.click={if @entry.condition.kind != kind { @entry.choose_kind(kind) }}
      >
        <KindIcon kind={kind}/>{kind.label}
      </button>
    }
  </div>
  <select aria-label="Condition" value={edit @entry.condition}>
    for it in Condition.all {
      if it.kind == @entry.condition.kind {
        <option value={it.name}>"{it.label} ({it.priority.label})"</option>
      }
    }
  </select>
  <div class="segmented" role="group" aria-label="Side">
    for side in Side.all {
      <button type="button" aria-pressed={@entry.side == side} on.click={@entry.side = side}>
        {side.label}
      </button>
    }
  </div>
  <div class="segmented" role="group" aria-label="How the position is given">
    <button
      type="button"
      aria-pressed={@entry.method == :station}
      on.click={@entry.method = :station}
    >
      "By station"
    </button>
    <button
      type="button"
      aria-pressed={@entry.method == :landmark}
      disabled={ground.landmarks.is_empty()}
      on.click={@entry.method = :landmark}
    >
      "From a landmark"
    </button>
  </div>
  if @entry.method == :landmark {
    <FromLandmark entry={edit @entry} ground={ground} mistake={mistake}/>
  }
  <div class="pair">
    if @entry.method == :station {
      <label>
        "Starts at station"
        <StationInput
          id="field-station"
          entry={edit @entry.station}
          aria-invalid={is_about(mistake, :station)}
          on.retype={@entry.is_unsure = false}
        />
      </label>
    }
    <label>
      "Length in feet"
      <input
        id="field-length"
        inputmode="numeric"
        autocomplete="off"
        placeholder="going downstream"
        aria-invalid={is_about(mistake, :length)}
        value={edit @entry.length}
      />
    </label>
  </div>
  if @entry.method == :station {
    <WhichPlace entry={edit @entry.station} ground={ground} on.choose={@entry.is_unsure = false}>
      <label>
        <input
          type="radio"
          name="place"
          aria-label="Not sure yet"
          checked={@entry.is_unsure}
          on.change={(@entry.is_unsure, @entry.station.chosen) = (true, none)}
        />
        <span><b>"Not sure yet"</b><small>"Hold it until it's clarified"</small></span>
      </label>
    </WhichPlace>
  }
  if mistake is some(it) { <p class="mistake" role="alert">{it.message}</p> }
  <textarea
    aria-label="Note"
    rows="1"
    placeholder="Note (optional)"
    value={edit @entry.note}
  ></textarea>
}

view FromLandmark(edit entry: Draft, ground: Levee, mistake: Mistake?) {
  <div class="pair">
    <label>
      "Distance in feet"
      <input
        id="field-distance"
        inputmode="numeric"
        autocomplete="off"
        aria-invalid={is_about(mistake, :distance)}
        value={edit @entry.distance}
      />
    </label>
    <select aria-label="Direction" value={edit @entry.direction}>
      for it in Direction.all { <option value={it.name}>"{it.name} of"</option> }
    </select>
  </div>
  <select
    id="field-landmark"
    aria-label="Landmark"
    aria-invalid={is_about(mistake, :landmark)}
    value={edit @entry.landmark}
  >
    <option value="">"Choose a landmark…"</option>
    for it in ground.landmarks { <option value={it.id}>{it.name}</option> }
  </select>
}

fn is_about(mistake: Mistake?, field: Field) -> Bool { mistake?.field == field }
