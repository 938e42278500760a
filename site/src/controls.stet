// The buttons under the picture.
import icons { Icon }
import ./play

pub view Controls() {
  // A click doesn't move the focus to these buttons, so Space goes on blinking after an Undo.
  <div class="controls" on.mousedown.prevent={}>
    <p class="status-line" class.hopeless={play.is_hopeless} role="status">{play.status}</p>
    <div class="tools">
      <button
        class.urged={play.is_hopeless}
        disabled={not play.can_undo}
        data-tip="Take back a blink"
        data-tip-keys="Z"
        on.click={play.undo()}
      >
        <Icon name={icons.undo_2}/>"Undo"
      </button>
      <button
        disabled={not play.can_undo}
        data-tip="Take back every blink"
        data-tip-keys="R"
        on.click={play.start_over()}
      >
        <Icon name={icons.rotate_ccw}/>"Start over"
      </button>
    </div>
    <MainButton/>
    <div class="tools helps">
      <button
        aria-pressed={play.is_held}
        data-tip="Keep the flock still"
        data-tip-keys="F"
        on.click={play.toggle_hold()}
      >
        <Icon name={icons.pause}/>"Hold"
      </button>
      <button
        aria-disabled={not play.can_blink}
        data-tip="Skip ahead"
        data-tip-keys="→"
        on.click={play.skip_pairs(1)}
      >
        <Icon name={icons.skip_forward}/>"Next pair"
      </button>
      <button
        disabled={not play.can_hint}
        data-tip="Star the best pair"
        data-tip-keys="H"
        on.click={play.ask_for_hint()}
      >
        <Icon name={icons.sparkles}/>"Hint"
      </button>
    </div>
  </div>
}

// A key that's held down would otherwise go on pressing whichever button has the focus.
pub fn ignore_held_press(event: KeyEvent) {
  if event.repeat and event.key is " " | "Enter" { event.prevent_default() }
}

// It's one element in both its roles, so that it keeps the focus.
view MainButton() {
  live is_won = play.game.is_won()

  <button
    class="blink"
    aria-disabled={play.scramble is not none}
    on.click={play.press()}
    on.keydown={ignore_held_press(event)}
  >
    <Icon name={if @is_won { icons.image } else { icons.eye_closed }}/>
    if @is_won { "Portrait" } else { "Blink" }
  </button>
}
