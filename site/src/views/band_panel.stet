// The selected band: a close look at it, its size, and what the geneticist makes of it.
import icons
import ../gel/tint { Tint }
import ../rules/lane { Lane, Mark }
import ../rules/presence { Row }
import ../rules/sample { Band }
import ../rules/scale { BasePairs }
import ../state/commands
import ../state/display
import ../state/editor
import ../state/findings
import ../state/runs
import ./icon_button { IconButton }
import ./picture { Picture }

const loupe_width = 160
const loupe_height = 41

// `at` is the lane's position, and `index` is the mark's position in it.
pub view BandPanel(at: Size, lane: Lane, index: Size, mark: Mark) {
  live size = findings.analysis.sizes_in(editor.run, at, lane).get(index) else none
  live band = findings.table.sample_for(editor.run, at)?.bands.get(index)

  <section aria-label="Band">
    <Loupe x={lane.outline.middle()} mark={mark}/>
    <div>
      <h3>
        if @size is some(size) { "{size} bp" } else { "No size" }
      </h3>
      <p class="muted">
        if @band is some(band) {
          {explain(band, lane, findings.table.row_for(editor.run, at))}
        } else {
          {explain_rung(mark, @size)}
        }
      </p>
    </div>
    <div class="verdict">
      <div class="segmented" role="group" aria-label="Certainty">
        <button aria-pressed={not mark.is_uncertain} on.click={commands.set_uncertain(false)}>
          "Certain"
        </button>
        <button aria-pressed={mark.is_uncertain} on.click={commands.set_uncertain(true)}>
          "Uncertain"
        </button>
      </div>
      <IconButton label="Move up" icon={icons.arrow_up} on.click={commands.nudge_mark(-1)}/>
      <IconButton label="Move down" icon={icons.arrow_down} on.click={commands.nudge_mark(1)}/>
      <IconButton label="Remove band" icon={icons.trash_2} on.click={commands.remove_mark()}/>
    </div>
    <input
      key={(at, index)}
      aria-label="Note"
      placeholder="Add a note, such as “rerun to confirm”"
      value={mark.note}
      on.input={commands.annotate(value)}
    />
  </section>
}

// An uncertain band gets a longer exposure, to help decide whether it's really there.
view Loupe(x: Int, mark: Mark) {
  live pixels = runs.open.photo.crop(
    x - loupe_width / 2,
    mark.depth - loupe_height / 2,
    loupe_width,
    loupe_height,
  )
  live boost = if mark.is_uncertain { 1.5 } else { 0.0 }

  <div class="loupe">
    <Picture
      pixels={@pixels}
      width={loupe_width}
      tint={Tint { ..display.tint, exposure: max(display.tint.exposure, @boost) }}
      role="img"
      aria-label="The band, enlarged"
    />
  </div>
}

fn explain(band: Band, lane: Lane, row: read Row?) -> Text {
  match band.reading {
    :sized(_) => {
      at = findings.table.group_of(band) else panic("every band with a size has a group")
      is_disputed = row?.calls.get(at) is some(:missing(:conflict))
      counts_as = if band.mark.is_uncertain or is_disputed { "missing data" } else { "present" }
      "Counts as {counts_as} in the {findings.table.groups.list[at].size()} bp group."
    }
    :above(size) => "It's above the largest reference, {size} bp."
    :below(size) => "It's below the smallest reference, {size} bp."
    :unmeasured if lane.is_failed => "The lane failed, so it's all missing data."
    :unmeasured => "There's no reference to size it against yet."
  }
}

fn explain_rung(mark: Mark, size: BasePairs?) -> Str {
  known = size else return "This reference lane isn't being used."
  if not mark.is_uncertain { return "A known size in the ladder." }
  match findings.calibration?.fate_of(known) {
    some(:placed) => "A known size, placed from the other references while it's uncertain."
    some(:left_out) | none => "A known size, left out while it's uncertain."
  }
}
