// What the player can do to the crown that's being played. Each move changes the game, the picture
// and the status line together.
import ./chimes
import ./commissions { Commission }
import ./hints
import ./motion
import ./opening
import ./overlay
import ./play
import ./status_line

pub live can_blink = motion.scramble is none and not play.game.is_won()
pub live can_undo = motion.scramble is not none or play.game.blinks() > 0
pub live can_hint = @can_blink and not hints.is_hopeless

// What the main button and the space bar do.
pub fn press() {
  overlay.present_portrait.stop()
  if play.game.is_won() { overlay.show_portrait() } else { blink() }
}

pub fn blink() {
  if not @can_blink { return }
  opening.note_choice()
  motion.start_scramble()
  forget_remarks()
  chimes.blink()
}

// A blink counts once its scramble is over.
task animate {
  await motion.run_frames(after_scramble: () => finish_blink())
}

fn finish_blink() {
  status_line.report_blink(play.blink(motion.leader) else return)
  play.save()
  if not play.game.is_won() { return }
  chimes.fanfare()
  overlay.present_portrait()
}

// In the middle of a scramble, this takes back the blink that set it off.
pub fn undo() {
  if motion.scramble is none { play.undo() } else { motion.stop_scramble() }
  forget_remarks()
  play.save()
}

pub fn start_over() {
  play.start_over()
  reset_stage()
  play.save()
}

pub fn ask_for_hint() {
  if @can_hint { hints.ask() }
}

pub fn toggle_hold() {
  motion.toggle_hold()
  if motion.is_held { skip_pairs(0) } else { status_line.forget_report() }
}

pub fn skip_pairs(count: Int) {
  if not @can_blink { return }
  motion.skip_pairs(count)
  if motion.is_held { status_line.report_closest() }
}

// Puts this crown on the stage, with any blinks that it has.
pub fn take_up(take commission: Commission) {
  play.switch_to(commission)
  reset_stage()
}

// A crown is the same in every tab, so that a blink in one never writes over another's.
task catch_up {
  restart on play.kept_route

  if play.kept_route == play.game.route_to_keep() { return }
  play.resume()
  reset_stage()
}

fn reset_stage() {
  motion.reset()
  forget_remarks()
}

fn forget_remarks() {
  status_line.forget_report()
  hints.forget()
}
