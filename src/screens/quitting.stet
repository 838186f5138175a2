// Quitting with unsaved play can't be undone, so the player is asked first.
import extra/term_ui as ui
import ./paint { plain }

// Returns whether the answer is yes, once there is one. Every key but Ctrl-C is an answer.
pub fn ask() -> Bool? {
  var is_yes: Bool? = none
  ui.intercept_keys(event => {
    if event is :key(:char('c'), :ctrl) { return false }
    is_yes = event is :key(:char('y' | 'Y'), :plain | :shift)
    true
  })

  paint.prose("Quit without saving?", [
    [plain("Everything that you've played since the last save would be lost.")],
  ])
  paint.footer("", [("y", "quit"), ("ctrl-c", "save and quit"), ("any other key", "back")])
  is_yes
}
