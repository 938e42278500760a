// The buttons under the picture.
import icons { Icon }
import ./play

pub view Controls() {
  // A click doesn't move the focus to these buttons, so Space goes on blinking after an Undo.
  <div class="controls" on.mousedown.prevent={}>
    <p class="status-line" role="status">{play.report}</p>
    <div class="tools">
      <button disabled={not play.can_undo} on.click={play.undo()}>
        <Icon name={icons.undo_2}/>"Undo"
      </button>
      <button disabled={not play.can_undo} on.click={play.start_over()}>
        <Icon name={icons.rotate_ccw}/>"Start over"
      </button>
    </div>
    <button class="blink" id="blink" aria-disabled={not play.can_blink} on.click={play.blink()}>
      <Icon name={icons.eye_closed}/>"Blink"
    </button>
  </div>
}
