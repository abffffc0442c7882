// The panel beside the gel, which shows whatever is selected.
import ../state/editor
import ../state/notebook
import ./lane_panel { LanePanel }

pub view Inspector() {
  <aside aria-label="Details" tabindex="-1">
    if editor.shown.selection is some(selection)
        and editor.lanes.get(selection.lane) is some(lane) {
      <LanePanel selection={selection} lane={lane}/>
    } else {
      <LoadingSheet/>
    }
  </aside>
}

view LoadingSheet() {
  <h2>"Loading sheet"</h2>
  <p>
    "Sixteen of the garden's "
    <i>{notebook.gel.species.latin}</i>
    " were run on this gel. Some may be the same plant under two numbers. Which ones?"
  </p>
  <ol>
    for at, well in notebook.gel.wells key at {
      <li class.ladder={well.load is :ladder}>
        if well.load is :ladder { {notebook.gel.ladder.label} } else { {well.name()} }
      </li>
    }
  </ol>
  <p class="muted">
    "Smaller fragments travel farther down. Plants with the same pattern of bands may be duplicates, but the gel ran unevenly, so only the ladders can say which bands are the same size."
  </p>
  <ul aria-label="Kinds of mark">
    <li class="certain">"Certain band"</li>
    <li class="uncertain">"Uncertain band"</li>
    <li class="ladder">"Known size"</li>
    <li class="unsized">"Out of range"</li>
  </ul>
}
