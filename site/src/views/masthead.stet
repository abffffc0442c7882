// The top of the page, which says which gel and which of its runs is open.
import icons { Icon }
import ../state/runs
import ./gel_chooser { GelChooser }
import ./icon_button { IconButton }
import ./keys
import ./results { ResultsLink }
import ./run_bar { RunBar }

pub view Masthead() {
  var is_choosing = false
  live gel = runs.first.gel

  <header>
    <h1>"Gel Band Scorer"</h1>
    <p class="subject">
      <i>{@gel.species.latin}</i>
      <span>"{@gel.species.common} · gel {@gel.id.number}, {@gel.id.quality.name} run"</span>
    </p>
    <RunBar/>
    <div class="row">
      <ResultsLink/>
      <button on.click={@is_choosing = true}>
        <Icon name={icons.flask_conical}/>"Another gel"
      </button>
      <IconButton
        label="Shortcuts"
        icon={icons.keyboard}
        class="wide-only"
        on.click={keys.show_help()}
      />
    </div>
  </header>
  if @is_choosing { <GelChooser on.close={@is_choosing = false}/> }
}
