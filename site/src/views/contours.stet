// Lines of equal size, which show how the references correct for the gel's uneven running.
import ../gel/gel { well_depth }
import ../rules/calibration { Calibration }
import ../rules/frame
import ../state/display
import ../state/editor

const label_margin = 48

pub view Contours(calibration: Calibration) {
  // The lines bend at the middle of each lane, which is where its bands are measured.
  live stops = [label_margin]
    + editor.lanes.map(lane => Int(lane.outline.middle())).filter(x => x > label_margin)
    + [frame.width]

  // For each stop, the depth on the screen of each rung.
  live depths = @stops.map(x => {
    stretch = display.stretch_at(x)
    calibration.scale_at(x).rungs.map(rung => stretch.to_screen(F64(rung.depth)).round_to(1))
  })

  fn line_for(rung: Int) -> Text {
    List.filled_by(@stops.size, i => "{@stops[i]},{@depths[i][rung]}").join(" ")
  }

  <g class="contours">
    <polygon points="{label_margin},{well_depth + 8} {line_for(0)} {frame.width},{well_depth + 8}"/>
    <polygon points="{label_margin},{frame.height} {line_for(calibration.sizes.size - 1)} {frame.width},{frame.height}"/>
    for i, size in calibration.sizes key i {
      <polyline data-size={size} points={line_for(i)}/>
      <text x={label_margin - 4} y={@depths[0][i] + 5.0}>"{size}"</text>
    }
  </g>
}
