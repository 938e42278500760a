// Which sentence goes under the picture. A warning comes first, then a hint, and then a report.
import ./hints
import ./motion
import ./play
import ./riverbank { Blink }
import ./words

// Where the latest blink sent its butterflies, or which pair a held flock has closest.
var report = ""

live is_at_start = motion.scramble is none and play.game.blinks() == 0

pub live sentence = match hints.outlook {
  some(:spoiled(perch)) => words.spoiled(play.game, perch)
  some(:stuck) => words.stuck
  some(:open(leader, blinks_left)) if hints.is_wanted =>
    words.hint(play.game.bank, leader, blinks_left)
  none if hints.is_wanted => words.searching
  some(:open(_, _)) | none if @report.is_empty() and @is_at_start => words.invitation
  else => @report
}

pub fn report_blink(blink: Blink) { @report = words.report(blink) }

pub fn report_closest() { @report = words.closest(play.game.bank, motion.leader) }

pub fn forget_report() { @report = "" }
