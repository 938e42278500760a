// A key that's held down would otherwise go on pressing whichever button has the focus.

pub fn ignore_held_press(event: KeyEvent) {
  if event.repeat and event.key is " " | "Enter" { event.prevent_default() }
}
