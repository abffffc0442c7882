// How the gel is shown. None of this changes what's measured.
import ../gel/tint { Tint }

pub var tint = Tint {}

pub fn set_exposure(stops: F64) { @tint.exposure = stops }

pub fn toggle_negative() { @tint.is_negative = not @tint.is_negative }
