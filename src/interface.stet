// Joins the screen to the keys.
import ./app { App }
import ./keys
import ./view

// The event loop calls this after every key or change of size.
pub fn update(edit app: App) {
  view.draw(edit app)
  keys.listen(edit app)
}
