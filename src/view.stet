// What the screen shows, and what each key does.
import extra/term_ui as ui
import ./series { Series }

pub fn show(all: [Series]) {
  for one in all {
    ui.label("{one.name}: {one.kind.name}, {one.samples.size} samples")
  }

  if ui.is_pressed(:char('q'), help: "quit") { ui.quit() }
  ui.key_help()
}
