// Offers a rerun, or once there is one, switches between the two runs.
import icons { Icon }
import ../rules/rerun { Run }
import ../state/commands
import ../state/editor
import ../state/notebook
import ./rerun_chooser { RerunChooser }

pub view RunBar() {
  <div class="runs">
    if notebook.has_rerun {
      <div class="segmented" role="group" aria-label="Run">
        for run in Run.all {
          <button aria-pressed={editor.run == run} on.click={editor.open_run(run)}>
            {run.label}
          </button>
        }
      </div>
      <button class="ghost" on.click={commands.ask_to_remove_rerun()}>
        <Icon name={icons.trash_2}/>"Remove rerun"
      </button>
    } else {
      <RerunOffer/>
    }
  </div>
}

// If another tab makes a rerun first, the dialog goes with this view.
view RerunOffer() {
  var is_choosing = false

  <button on.click={@is_choosing = true}><Icon name={icons.repeat}/>"Rerun plants"</button>
  <span class="muted">"Run doubtful plants again on a second gel."</span>
  if @is_choosing { <RerunChooser on.close={@is_choosing = false}/> }
}
