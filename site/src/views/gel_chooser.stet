// A dialog for running another gel, or going back to one that's been started.
import widgets/dialog
import ../gel/gel { GelId, Number, Quality }
import ../state/commands
import ../state/notebook

table describe(quality: Quality) -> Str {
  :tidy    => "nearly straight, with no failed lanes"
  :typical => "curved, with some faint bands and a failed lane"
  :rough   => "badly curved, with two failed lanes"
}

pub view GelChooser(on.close) {
  var number: Number? = notebook.unused_number()
  var quality = notebook.open_id.quality

  fn open(id: GelId) {
    commands.open_gel(id)
    on.close()
  }

  <dialog.Dialog aria-label="Choose a gel" on.close={on.close()}>
    <form on.submit={if @number is some(number) { open(GelId { number, quality: @quality }) }}>
      <h2>"Choose a gel"</h2>
      <label>
        "Gel number"
        <input inputmode="numeric" required value={edit @number}/>
        <small>
          "From 1 to 9999. A number and a run always make the same gel, so a friend can try yours."
        </small>
      </label>
      <fieldset>
        <legend>"Run"</legend>
        for choice in Quality.all {
          <label>
            <input
              type="radio"
              name="quality"
              aria-label={choice.label}
              checked={@quality == choice}
              on.change={@quality = choice}
            />
            <span><strong>"{choice.label}: "</strong>{describe(choice)}</span>
          </label>
        }
      </fieldset>
      if not notebook.started.is_empty() {
        <fieldset>
          <legend>"Or go back to one that you've started"</legend>
          <div class="row">
            for id in notebook.started key id {
              <button type="button" class="small" on.click={open(id)}>
                "Gel {id.number}, {id.quality.name}"
              </button>
            }
          </div>
        </fieldset>
      }
      <footer>
        <button type="button" on.click={on.close()}>"Cancel"</button>
        <button class="primary">"Run this gel"</button>
      </footer>
    </form>
  </dialog.Dialog>
}
