// Lines of equal size, which show how the references correct for the gel's uneven running.
import ../gel/gel { well_depth }
import ../rules/calibration { Calibration }
import ../rules/frame
import ../state/editor

const label_margin = 48

pub view Contours(calibration: Calibration) {
  // The lines bend at the middle of each lane, which is where its bands are measured.
  live stops = [label_margin]
    + editor.lanes.map(lane => Int(lane.outline.middle())).filter(x => x > label_margin)
    + [frame.width]
  live scales = @stops.map(x => calibration.scale_at(x))

  fn line_for(rung: Int) -> Text {
    List.filled_by(@stops.size, i => "{@stops[i]},{@scales[i].rungs[rung].depth}").join(" ")
  }

  <g class="contours">
    <polygon points="{label_margin},{well_depth + 8} {line_for(0)} {frame.width},{well_depth + 8}"/>
    <polygon points="{label_margin},{frame.height} {line_for(calibration.sizes.size - 1)} {frame.width},{frame.height}"/>
    for i, rung in @scales[0].rungs key i {
      <polyline data-size={rung.size} points={line_for(i)}/>
      <text x={label_margin - 4} y={rung.depth + 5}>"{rung.size}"</text>
    }
  </g>
}
