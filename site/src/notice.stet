// The notice that says whose pond is showing, or what Undo would bring back. There's one at a time,
// and it's withdrawn by whatever could make it false.
import widgets/toasts

pub action show(text: Text, kind: toasts.Kind = :info) {
  restart if running

  // Only a toast that has a button goes when its caller is stopped. style.css hides this blank one.
  _ = await toasts.show_with_button(text, "", kind: kind, duration: 5s)
}

pub fn withdraw() { show.stop() }
