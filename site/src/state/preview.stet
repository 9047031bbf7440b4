// The stabilizer's preview. This file keeps only a setting, and derives the smoothed ink from it.
import ../rules/ink { Ink }
import ../rules/picture { previewed_layer }
import ../rules/smoothing { windows_ms }
import ./desk

// A position in `windows_ms`. The first is no smoothing.
pub var level = 0

pub live is_on = @level > 0
pub live window_ms = windows_ms[@level]

// It has no strokes while the preview is off.
pub live ink: Ink = if @is_on { previewed_layer(desk.analysis.recording, @window_ms) } else { [] }

pub fn set_level(wanted: Int) { @level = wanted.clamp(0, windows_ms.size - 1) }
