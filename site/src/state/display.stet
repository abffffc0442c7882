// How the gel is shown. None of this changes what's measured.
import ../gel/tint { Tint }
import ../gel/warp { Stretch, Warp }
import ../rules/calibration { Calibration }
import ./editor
import ./notebook
import ./runs

pub var tint = Tint {}

pub fn set_exposure(stops: F64) { @tint.exposure = stops }

pub fn toggle_negative() { @tint.is_negative = not @tint.is_negative }

pub var is_straightened = false

// This follows `is_straightened`, from 0 to 1 and back.
var straightness = 0.0

const straightening_ms = 500.0

// The picture holds still during a drag, even of a reference's mark, so it uses the saved lanes.
live calibration = Calibration.of(notebook.scoring.lanes_of(editor.run))

live warp = if @straightness > 0.0 and @calibration is some(calibration) {
  some(Warp { calibration, amount: @straightness })
} else {
  none
}

pub live can_straighten = @calibration is some(calibration) and calibration.reference_count() >= 2

pub live pixels = if @warp is some(warp) {
  warp.redraw(runs.open.photo)
} else {
  runs.open.photo.pixels
}

pub fn stretch_at(x: Int) -> Stretch { @warp?.stretch_at(x) else Stretch.none() }

pub fn toggle_straightened() { @is_straightened = @can_straighten and not @is_straightened }

task switch_off_without_references {
  run while not @can_straighten

  @is_straightened = false
}

task glide {
  restart on @is_straightened

  (from, to) = (@straightness, if @is_straightened { 1.0 } else { 0.0 })
  if from != to and not Window.matches_media("(prefers-reduced-motion: reduce)") {
    start = await Window.next_frame()
    loop {
      share = (await Window.next_frame() - start) / straightening_ms
      if share >= 1.0 { break }
      @straightness = from + (to - from) * share * share * (3.0 - 2.0 * share)
    }
  }

  @straightness = to
}
