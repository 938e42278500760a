// The buttons under the picture.
import icons { Icon }
import ./play

pub view Controls() {
  // A click doesn't move the focus to these buttons, so Space goes on blinking after an Undo.
  <div class="controls" on.mousedown.prevent={}>
    <div class="tools">
      <button disabled={play.game.blinks() == 0} on.click={play.undo()}>
        <Icon name={icons.undo_2}/>"Undo"
      </button>
      <button disabled={play.game.blinks() == 0} on.click={play.start_over()}>
        <Icon name={icons.rotate_ccw}/>"Start over"
      </button>
    </div>
    <button class="blink" id="blink" on.click={play.blink()}>
      <Icon name={icons.eye_closed}/>"Blink"
    </button>
  </div>
}
