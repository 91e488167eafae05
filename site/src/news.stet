// The page's passing messages. There's only ever one, so one that's been replaced can't return.
import widgets/toasts

// A toast can be taken back only if it has a button, by stopping the code that waits for that. So
// this has a blank one, which style.css hides.
pub action show(text: Text) {
  restart if running

  _ = await toasts.show_with_button(text, "", duration: 5s)
}
