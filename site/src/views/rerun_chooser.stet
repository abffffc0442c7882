// A dialog for choosing the plants to run again.
import widgets/dialog
import ../gel/rerun_advice
import ../rules/frame { plant_wells }
import ../rules/rerun { Choice }
import ../state/commands
import ../state/findings
import ../state/runs

pub view RerunChooser(on.close) {
  var ticked = rerun_advice.worth_rerunning(findings.table, findings.flags)
  live choice = Choice.of(@ticked)

  fn toggle(well: Int) {
    if @ticked.has(well) { @ticked.retain(other => other != well) } else { @ticked.push(well) }
  }

  <dialog.Dialog aria-label="Choose plants to rerun" on.close={on.close()}>
    <form on.submit={if @choice is some(choice) { commands.make_rerun(choice) }}>
      <h2>"Choose plants to rerun"</h2>
      <p class="muted">
        "They're run on a second gel, from fresh DNA. Those with missing data, a flagged lane or no row start ticked."
      </p>
      <div class="plants" role="group" aria-label="Plants">
        for well in plant_wells {
          name = runs.first.gel.wells[well - 1].name()
          <label>
            <input
              type="checkbox"
              aria-label={name}
              checked={@ticked.has(well)}
              on.change={toggle(well)}
            />
            <span><strong>{name}</strong><span class="muted">" well {well}"</span></span>
          </label>
        }
      </div>
      <p role="status">
        if @choice is none {
          "Choose at least one plant."
        } else {
          "{@ticked.size.with_noun("plant", "plants")} chosen."
        }
      </p>
      <footer>
        <button type="button" on.click={on.close()}>"Cancel"</button>
        <button class="primary" disabled={@choice is none}>"Make the rerun"</button>
      </footer>
    </form>
  </dialog.Dialog>
}
