import browser
import widgets/dialog
import widgets/toasts
import widgets/tooltips
import ./state/commands
import ./state/double_click
import ./state/editor
import ./state/notebook
import ./state/pointer
import ./views/guide { Guide }
import ./views/inspector { Inspector }
import ./views/keys
import ./views/masthead { Masthead }
import ./views/results { Results }
import ./views/run_bar { OpenRun }
import ./views/stage { Stage }
import ./views/toolbar { Toolbar }

// No control saves a scoring except through the editor, which keeps the history for Undo.
claim never uses notebook.save except [
  editor.commit,
  editor.change_in_streak,
  editor.replace_scoring,
  editor.select,
  editor.open_run,
  editor.undo,
  editor.redo,
]

// A reload ends Undo, so nothing starts a gel over or removes its rerun until she has said yes.
claim before commands.start_over() { dialog.confirm returned true }
claim before commands.remove_rerun() { dialog.confirm returned true }

// Nothing else goes past the open run, to the scoring as a whole.
claim never uses editor.replace_scoring except [
  commands.make_rerun,
  commands.remove_rerun,
  commands.start_over,
]

view Page() {
  <div class="page" on.mount={double_click.watch(element)} on.keydown={keys.press(event)}>
    <Masthead/>
    <main>
      <StorageNotice/>
      <OpenRun>
        <Guide/>
        <div id="bench" class="bench dark">
          <section class="lightbox" aria-label="Gel">
            <Toolbar/>
            <Stage/>
            <p class="hint">{pointer.tool.hint}</p>
          </section>
          <Inspector/>
        </div>
      </OpenRun>
      <Results/>
    </main>
    <keys.ShortcutHelp/>
    <dialog.ConfirmDialog/>
    <toasts.ToastList/>
    <tooltips.Tooltips/>
  </div>
}

view StorageNotice() {
  if notebook.has_save_failed {
    <p class="alert danger" role="alert">
      "Your work isn't being saved, because this browser's storage is full or blocked. Export the results before you leave."
    </p>
  }
  if notebook.is_unreadable {
    <p class="alert warning" role="alert">
      "This gel's saved scoring couldn't be read, so the gel is blank. What was saved is kept until you change this gel."
    </p>
  } else if notebook.may_be_lost {
    <p class="alert warning" role="alert">
      "Some of the work that was saved in this browser couldn't be read. If you had scored this gel, that's why it's blank."
    </p>
  }
}
