// The search ahead of the game, which gives hints and tells when a crown can't be made any more.
import ./background
import ./game { Game }
import ./outlook { Outlook }
import ./play

// The latest studio game that has been searched, and what was found.
var searched: (Game, Outlook)? = none

// This is none while a studio crown's search is going on. A numbered crown's is quick.
pub live outlook: Outlook? = match play.commission.id {
  :numbered(_) => Outlook.of(play.game)
  :studio(_) => if @searched is some((game, found)) and game == play.game { found } else { none }
}

task search_ahead {
  run while play.commission.id is :studio(_)
  restart on play.game

  played = play.game
  found = await background.run(() => Outlook.of(played))
  @searched = (played, found)
}

pub live is_hopeless = @outlook is some(found) and found.is_hopeless()

pub var is_wanted = false

pub fn ask() { @is_wanted = true }

pub fn forget() { @is_wanted = false }

// The place of the leading flier in the pair that a hint points to.
pub live starred: Size? = match @outlook {
  some(:open(leader, _)) if @is_wanted => leader
  else => none
}
