// What follows from the scoring that's shown. It keeps up with a drag.
import ../rules/analysis { Analysis }
import ./editor

pub live analysis = Analysis.of(editor.shown.scoring)
pub live calibration = @analysis.calibration
pub live table = @analysis.table
