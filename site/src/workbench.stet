// The state of the studio: its riverbank, and the crowns that can be made from it.
import ./background
import ./catalog { catalog }
import ./design { fewest_fliers, most_fliers }
import ./overlay
import ./play
import ./request { Request }
import ./riverbank { Riverbank }
import ./species { Perch, Species }

var edited: Riverbank? = none
pub live bank = @edited else play.commission.request.start

task forget_edits {
  restart on play.commission.id

  @edited = none
}

// The latest riverbank that has been listed, and its crowns.
var listed: (Riverbank, List<Request>)? = none

// This is none while they're being worked out.
pub live crowns: List<Request>? = if @listed is some((start, requests)) and start == @bank {
  requests
} else {
  none
}

task list_crowns {
  run while overlay.shown is :studio and @crowns is none
  restart on @bank

  start = @bank
  requests = await background.run(() => catalog(start))
  @listed = (start, requests)
}

pub fn seat(perch: Perch, species: Species) {
  var changed = @bank
  changed.crown[Int(perch)] = species
  @edited = changed
}

pub fn set_flier(place: Size, species: Species) {
  var changed = @bank
  changed.flock[place] = species
  @edited = changed
}

pub live can_add_flier = @bank.flock.size < most_fliers
pub live can_remove_flier = @bank.flock.size > fewest_fliers

pub fn add_flier() {
  if @can_add_flier {
    @edited = Riverbank { ..@bank, flock: @bank.flock + [:white] }
  }
}

pub fn remove_flier() {
  if not @can_remove_flier { return }
  @edited = Riverbank { ..@bank, flock: @bank.flock[..@bank.flock.size - 1] }
}
