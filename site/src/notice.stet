// The notice that says whose pond is showing, or what Undo would bring back. There's one at a time,
// and it's withdrawn by whatever could make it false.
import widgets/toasts

var latest: (Text, toasts.Kind)? = none

// This lets the same words be shown twice running.
var times_shown = 0

pub fn show(text: Str, kind: toasts.Kind = :info) {
  @latest = (text, kind)
  @times_shown += 1
}

pub fn withdraw() { @latest = none }

task display {
  restart on @latest, @times_shown

  (text, kind) = copy (@latest else return)

  // Only a toast that has a button goes when its caller is stopped. style.css hides this blank one,
  // and the "F8" that's drawn beside a toast's button for someone who's using the keyboard.
  _ = await toasts.show_with_button(text, "", kind: kind, duration: 5s)
}
