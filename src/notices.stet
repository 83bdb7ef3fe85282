// A notice is a line that's added to a screen when something is amiss.
import extra/term_ui as ui
import ./palette
import ./saving { Saving }

pub fn show(words: Str) { ui.label(words, style: palette.caution, align: :center) }

// Every screen has to call this, at a spot where it hides nothing.
pub fn show_if_failing(status: Saving) {
  if status.is_failing { show("The logbook isn't being saved.") }
}
