import widgets/tooltips
import ./state/notebook
import ./state/pointer
import ./views/guide { Guide }
import ./views/inspector { Inspector }
import ./views/results { Results, ResultsLink }
import ./views/stage { Stage }
import ./views/toolbar { Toolbar }

view Page() {
  <div class="page" on.keydown.escape={pointer.cancel()}>
    <header class="masthead">
      <h1>"Gel Band Scorer"</h1>
      <p class="subject">
        <i>{notebook.gel.species.latin}</i>
        <span>
          "{notebook.gel.species.common} · gel {notebook.gel.id.number}, {notebook.gel.id.quality.name} run"
        </span>
      </p>
      <ResultsLink/>
    </header>
    <main>
      <Guide/>
      <div id="bench" class="bench dark">
        <section class="lightbox" aria-label="Gel">
          <Toolbar/>
          <Stage/>
          <p class="hint">{pointer.tool.hint}</p>
        </section>
        <Inspector/>
      </div>
      <Results/>
    </main>
    <tooltips.Tooltips/>
  </div>
}
