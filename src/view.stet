// What the screen shows, and what each key does.
import extra/term_ui as ui
import ./lands { Land }

pub fn show() {
  ui.panel("The lands of Orrowen", height: :fill, () => {
    for land in Land.all { ui.label("{land.title}: {land.law.summary}") }
  })

  if ui.is_pressed(:char('q'), help: "quit") { ui.quit() }
  ui.key_help()
}
