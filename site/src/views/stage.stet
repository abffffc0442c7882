// The gel's photograph, with the scoring drawn over it.
import extra/zoomable { Zoomable }
import ../gel/gel { well_depth }
import ../gel/tint { Tint }
import ../rules/frame
import ../rules/lane { Lane }
import ../state/editor
import ../state/notebook
import ../state/pointer
import ./picture { Picture }

const lane_top = well_depth - 20

pub view Stage() {
  <Zoomable label="The gel" most={6.0}>
    <div class="gel">
      <Picture id="photo" pixels={notebook.photo.pixels} width={frame.width} tint={Tint {}}/>
      <svg
        id="overlay"
        class="tool-{pointer.tool.name}"
        viewBox="0 0 {frame.width} {frame.height}"
        role="img"
        aria-label="A gel with {editor.lanes.size.with_noun("lane", "lanes")} outlined"
        on.pointerdown={pointer.press(event)}
        on.pointermove={pointer.move(event)}
        on.pointerup={pointer.release()}
        on.pointercancel={pointer.cancel()}
      >
        for at, lane in editor.lanes key at { <LaneOutline at={at} lane={lane}/> }
      </svg>
    </div>
  </Zoomable>
}

view LaneOutline(at: Size, lane: Lane) {
  live outline = lane.outline
  live is_selected = editor.shown.selection?.lane == at

  <g class="lane" class.selected={@is_selected}>
    <rect
      class="outline"
      x={@outline.left}
      y={lane_top}
      width={@outline.right - @outline.left}
      height={frame.height - lane_top - 6}
      rx="4"
    />
    for x in [@outline.left + 2, @outline.right - 2] {
      <line class="edge" x1={x} x2={x} y1={lane_top} y2={frame.height}/>
    }
    <text class="lane-number" x={@outline.middle()} y="24">"{at + 1}"</text>
    <text class="lane-name" x={@outline.middle()} y="44">{lane.name}</text>
  </g>
}
