// The panel beside the gel, which shows whatever is selected.
import ../state/editor
import ../state/runs
import ./lane_panel { LanePanel }

pub view Inspector() {
  <aside aria-label="Details" tabindex="-1">
    if editor.shown.selection is some(selection)
        and editor.lanes.get(selection.lane) is some(lane) {
      <LanePanel key={editor.run} selection={selection} lane={lane}/>
    } else {
      <LoadingSheet/>
    }
  </aside>
}

view LoadingSheet() {
  <h2>"Loading sheet"</h2>
  <p>
    if editor.run == :first {
      "Sixteen of the garden's "
      <i>{runs.open.gel.species.latin}</i>
      " were run on this gel. Some may be the same plant under two numbers. Which ones?"
    } else {
      "The plants that you chose were run again, from fresh DNA. Each lane here joins its plant's lane on the first run."
    }
  </p>
  <ol class.rerun={editor.run == :rerun}>
    for at, well in runs.open.gel.wells key at {
      <li
        class.ladder={well.load is :ladder}
        class.muted={well.load is :empty}
        data-well={editor.run.numbered(at + 1)}
      >
        match well.load {
          :ladder => "{runs.open.gel.ladder.label}"
          :plant(plant) => "{plant.accession}"
          :empty => "Empty"
        }
      </li>
    }
  </ol>
  <p class="muted">
    "Smaller fragments travel farther down. Plants with the same pattern of bands may be duplicates, but the gel ran unevenly, so only the ladders can say which bands are the same size."
  </p>
  <ul aria-label="Kinds of mark">
    <li class="certain">"Certain band"</li>
    <li class="uncertain">"Uncertain band"</li>
    <li class="ladder">"Known size"</li>
    <li class="unsized">"Out of range"</li>
  </ul>
}
