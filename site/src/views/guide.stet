// The steps of scoring a gel, each with how far it has got and a button that helps with it.
import icons { Icon }
import ../gel/assist
import ../state/commands
import ../state/editor
import ../state/findings
import ../state/pointer
import ../state/runs

table Step   | title: Str         | button: Str {
  lanes      | "Outline lanes"    | "Outline all"
  bands      | "Mark bands"       | "Find bands"
  references | "Label references" | "Label ladders"
  review     | "Review doubts"    | "Next doubt"
}

live wells = runs.open.gel.loaded_wells()
live wells_outlined = @wells.count(well => editor.shown.scoring.lane_at(well.x) is not none)

fn has_work(step: Step) -> Bool {
  match step {
    :lanes => @wells_outlined < @wells.size
    :bands => editor.lanes.any(lane => assist.needs_marks(lane))
    :references => editor.lanes.any(lane => assist.needs_label(lane, runs.open.gel))
    :review => not findings.doubts.is_empty()
  }
}

// The ladders may all be labeled, and still not be usable.
fn is_done(step: Step) -> Bool {
  not has_work(step) and (step != :references or findings.calibration is not none)
}

fn progress(step: Step) -> Text {
  match step {
    :lanes => "{@wells_outlined} of {@wells.size} wells"
    :bands => "{editor.lanes.sum(lane => lane.marks.size)} marked"
    :references => {
      calibration = findings.calibration else return "None in use"
      range = calibration.range()
      "{calibration.reference_count()} in use, {range.smallest}–{range.largest} bp"
    }
    :review => {
      bands = findings.doubts.count(doubt => doubt.mark is not none)
      "{bands.with_noun("band", "bands")}, {(findings.doubts.size - bands).with_noun("lane", "lanes")}"
    }
  }
}

fn help_with(step: Step) {
  match step {
    :lanes => commands.outline_wells()
    :bands => commands.find_all_bands()
    :references => commands.label_references()
    :review => commands.select_next_doubt()
  }

  // Once there are lanes, a click on the gel is more likely to be meant for a band.
  if pointer.tool == :lanes and not has_work(:lanes) { pointer.choose(:bands) }
}

pub view Guide() {
  live current = Step.all.find_where(step => not is_done(step)) else Step.all.size

  <ol aria-label="Steps">
    for i, step in Step.all key i {
      <li class.done={i < @current} aria-current={if i == @current { "step" } else { "false" }}>
        <span class="counter">
          if i < @current { <Icon name={icons.check} aria-label="Done"/> } else { "{i + 1}" }
        </span>
        <div>
          <strong>{step.title}</strong>
          <small>{progress(step)}</small>
        </div>
        <button
          class="small"
          class.primary={i == @current}
          disabled={not has_work(step)}
          on.click={help_with(step)}
        >
          {step.button}
        </button>
      </li>
    }
  </ol>
}
