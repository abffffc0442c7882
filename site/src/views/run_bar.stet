// A tab for each run of the gel, and the button that makes or removes its rerun.
import icons { Icon }
import widgets/tabs
import ../rules/rerun { Run }
import ../state/commands
import ../state/editor
import ../state/notebook
import ./rerun_chooser { RerunChooser }

pub view RunBar() {
  live runs = Run.all.filter(run => run == :first or notebook.has_rerun)

  <div class="runs">
    <tabs.Tabs
      id="run"
      aria-label="Runs"
      items={@runs}
      selected={editor.run}
      on.select={editor.open_run(value)}
    >
      view label(run) { {run.label} }
    </tabs.Tabs>
    if notebook.has_rerun {
      <button class="ghost" on.click={commands.ask_to_remove_rerun()}>
        <Icon name={icons.trash_2}/>"Remove rerun"
      </button>
    } else {
      <RerunOffer/>
    }
  </div>
}

// `children` shows whichever run is open.
pub view OpenRun(children: view()) {
  <tabs.Panel id="run" class="open-run">children()</tabs.Panel>
}

// If another of the browser's tabs makes a rerun first, the dialog goes with this view.
view RerunOffer() {
  var is_choosing = false

  <button data-tip="Run doubtful plants again on a second gel" on.click={@is_choosing = true}>
    <Icon name={icons.repeat}/>"Rerun plants"
  </button>
  if @is_choosing { <RerunChooser on.close={@is_choosing = false}/> }
}
