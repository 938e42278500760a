// The buttons under the picture.
import icons { Icon }
import ./held_keys { ignore_held_press }
import ./hints
import ./motion
import ./moves
import ./play
import ./status_line

pub view Controls() {
  // A click doesn't move the focus to these buttons, so Space goes on blinking after an Undo.
  <div class="controls" on.mousedown.prevent={}>
    <p class="status-line" class.hopeless={hints.is_hopeless} role="status">
      {status_line.sentence}
    </p>
    <div class="tools">
      <button
        class.urged={hints.is_hopeless}
        disabled={not moves.can_undo}
        data-tip="Take back a blink"
        data-tip-keys="Z"
        on.click={moves.undo()}
      >
        <Icon name={icons.undo_2}/>"Undo"
      </button>
      <button
        disabled={not moves.can_undo}
        data-tip="Take back every blink"
        data-tip-keys="R"
        on.click={moves.start_over()}
      >
        <Icon name={icons.rotate_ccw}/>"Start over"
      </button>
    </div>
    <MainButton/>
    <div class="tools helps">
      <button
        aria-pressed={motion.is_held}
        data-tip="Keep the flock still"
        data-tip-keys="F"
        on.click={moves.toggle_hold()}
      >
        <Icon name={icons.pause}/>"Hold"
      </button>
      <button
        aria-disabled={not moves.can_blink}
        data-tip="Skip ahead"
        data-tip-keys="→"
        on.click={moves.skip_pairs(1)}
      >
        <Icon name={icons.skip_forward}/>"Next pair"
      </button>
      <button
        disabled={not moves.can_hint}
        data-tip="Star the best pair"
        data-tip-keys="H"
        on.click={moves.ask_for_hint()}
      >
        <Icon name={icons.sparkles}/>"Hint"
      </button>
    </div>
  </div>
}

// It's one element in both its roles, so that it keeps the focus.
view MainButton() {
  live is_won = play.game.is_won()

  <button
    class="blink"
    aria-disabled={motion.scramble is not none}
    on.click={moves.press()}
    on.keydown={ignore_held_press(event)}
  >
    <Icon name={if @is_won { icons.image } else { icons.eye_closed }}/>
    if @is_won { "Portrait" } else { "Blink" }
  </button>
}
