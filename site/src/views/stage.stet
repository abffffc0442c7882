// The gel's photograph, with the scoring drawn over it.
import extra/zoomable { Zoomable }
import ../gel/gel { well_depth }
import ../rules/frame
import ../rules/lane { Lane, Mark, Outline }
import ../state/display
import ../state/editor
import ../state/findings
import ../state/pointer
import ./contours { Contours }
import ./picture { Picture }

const lane_top = well_depth - 20

pub view Stage() {
  <Zoomable label="The gel" most={6.0}>
    <div class="gel" class.negative={display.tint.is_negative}>
      <Picture id="photo" pixels={display.pixels} width={frame.width} tint={display.tint}/>
      <svg
        id="overlay"
        class="tool-{pointer.tool.name}"
        viewBox="0 0 {frame.width} {frame.height}"
        role="img"
        aria-label="A gel with {editor.lanes.size.with_noun("lane", "lanes")} outlined"
        on.pointerdown={pointer.press(event)}
        on.pointermove={pointer.move(event)}
        on.pointerup={pointer.release()}
        on.pointercancel={pointer.cancel()}
      >
        if findings.calibration is some(calibration) { <Contours calibration={calibration}/> }
        for at, lane in editor.lanes key at { <LaneOutline at={at} lane={lane}/> }
      </svg>
    </div>
  </Zoomable>
}

view LaneOutline(at: Size, lane: Lane) {
  live outline = lane.outline
  live stretch = display.stretch_at(@outline.middle())
  live is_selected = editor.shown.selection?.lane == at

  <g
    class="lane"
    class.reference={lane.role is :reference(_)}
    class.failed={lane.is_failed}
    class.selected={@is_selected}
  >
    <rect
      class="outline"
      x={@outline.left}
      y={lane_top}
      width={@outline.right - @outline.left}
      height={frame.height - lane_top - 6}
      rx="4"
    />
    for x in [@outline.left + 2, @outline.right - 2] {
      <line class="edge" x1={x} x2={x} y1={lane_top} y2={frame.height}/>
    }
    for i, mark in lane.marks key i {
      group = findings.group_of(at, i)
      <Bracket
        outline={@outline}
        mark={mark}
        y={@stretch.to_screen(F64(mark.depth))}
        class.selected={@is_selected and editor.shown.selection?.mark == i}
        class.kin={group is not none and group == findings.selected_group}
        class.unsized={group is none and lane.role is :plant and findings.calibration is not none}
      />
    }
    <text class="lane-number" x={@outline.middle()} y="24">
      {editor.run.numbered(lane.number())}
    </text>
    if findings.concerns.get(at) is some(some(_)) {
      <text
        class="concern"
        x={@outline.middle() + if editor.run == :first { 16 } else { 22 }}
        y="24"
      >
        "!"
      </text>
    }
    <text class="lane-name" x={@outline.middle()} y="44">{abbreviate(lane.name)}</text>
  </g>
}

// A mark is a bracket at each end of its band, which leaves the band itself in plain sight.
view Bracket(outline: Outline, mark: Mark, y: F64, ...g) {
  live width = outline.right - outline.left

  <g
    class="mark"
    class.uncertain={mark.is_uncertain}
    transform="translate({outline.left} {y.round_to(1)})"
    ...
  >
    <rect y="-6" width={@width} height="13" rx="3"/>
    <path d="M 6 -4 h -4 v 9 h 4 M {@width - 6} -4 h 4 v 9 h -4"/>
    if not mark.note.is_blank() { <circle class="noted" cx={@width} cy="-6" r="3.5"/> }
  </g>
}

// A longer name would run into the next lane's.
fn abbreviate(name: Str) -> Text {
  if name.char_count() <= 7 { name } else { "{name.first_bytes(6)}…" }
}
