// The studio, where the player arranges a riverbank and picks a crown to make from it.
import icons { Icon }
import widgets/dialog
import ./layout { perch_pose }
import ./listing { Listing }
import ./overlay
import ./picker { SpeciesPicker }
import ./scenery { Scenery }
import ./species { Perch }
import ./turtle
import ./workbench

pub view StudioDialog() {
  <dialog.Dialog class="studio" aria-label="Studio" on.close={overlay.close()}>
    <header>
      <h2>"Studio"</h2>
      <p>"Arrange a riverbank, and pick a crown."</p>
      <button class="icon" aria-label="Close" on.click={overlay.close()}>
        <Icon name={icons.x}/>
      </button>
    </header>
    <div class="bench">
      <section class="riverbank" aria-label="The riverbank">
        <div>
          <h3>"The start " <small>"Press a butterfly to change it."</small></h3>
          <Perches/>
        </div>
        <Fliers/>
      </section>
      <Listing/>
    </div>
  </dialog.Dialog>
}

// The part of the picture that the perches are shown in.
const frame_left = -250.0
const frame_top = -250.0
const frame_width = 500.0
const frame_height = 430.0

view Perches() {
  <div class="perches" role="group" aria-label="The starting crown">
    <svg viewBox="{frame_left} {frame_top} {frame_width} {frame_height}" aria-hidden="true">
      <Scenery light={:morning}/>
      <turtle.Body/>
      <turtle.Head/>
    </svg>
    for perch in Perch.all {
      pose = perch_pose(perch)
      <div
        style.left="{(pose.x - frame_left) / frame_width * 100.0}%"
        style.top="{(pose.y - frame_top) / frame_height * 100.0}%"
      >
        <SpeciesPicker
          name="On the {perch.title}"
          chosen={workbench.bank.sitter(perch)}
          angle={pose.angle}
          on.pick={workbench.seat(perch, value)}
        />
      </div>
    }
  </div>
}

view Fliers() {
  <div class="fliers" role="group" aria-label="The flock">
    <h3>"The flock " <small>"The first two begin closest."</small></h3>
    <div class="pickers">
      for place, flier in workbench.bank.flock key place {
        <div>
          <SpeciesPicker
            name="Flier {place + 1}"
            chosen={flier}
            on.pick={workbench.set_flier(place, value)}
          />
          <small aria-hidden="true">"{place + 1}"</small>
        </div>
      }
    </div>
    <div class="choices">
      <button aria-disabled={not workbench.can_remove_flier} on.click={workbench.remove_flier()}>
        <Icon name={icons.minus}/>"Remove a flier"
      </button>
      <button aria-disabled={not workbench.can_add_flier} on.click={workbench.add_flier()}>
        <Icon name={icons.plus}/>"Add a flier"
      </button>
    </div>
  </div>
}
