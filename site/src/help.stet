// How to play, and the keys that do it.
import widgets/dialog
import widgets/shortcuts
import ./moves
import ./overlay

pub type KeyCommand =
  | undo
  | start_over
  | hint
  | hold
  | next_pair
  | previous_pair
  | album
  | studio
  | help

pub const commands: List<shortcuts.Command<KeyCommand>> = [
  shortcuts.Command { id: :hold, label: "Hold or free the flock", keys: "f" },
  shortcuts.Command { id: :next_pair, label: "Next pair", keys: "right" },
  shortcuts.Command { id: :previous_pair, label: "Previous pair", keys: "left" },
  shortcuts.Command { id: :undo, label: "Undo", keys: "z" },
  shortcuts.Command { id: :start_over, label: "Start over", keys: "r" },
  shortcuts.Command { id: :hint, label: "Hint", keys: "h" },
  shortcuts.Command { id: :album, label: "Album", keys: "a" },
  shortcuts.Command { id: :studio, label: "Studio", keys: "s" },
  shortcuts.Command { id: :help, label: "How to play", keys: "?" },
]

pub fn run(command: KeyCommand) {
  match command {
    :undo => moves.undo()
    :start_over => moves.start_over()
    :hint => moves.ask_for_hint()
    :hold => moves.toggle_hold()
    :next_pair => moves.skip_pairs(1)
    :previous_pair => moves.skip_pairs(-1)
    :album => overlay.show(:album)
    :studio => overlay.show(:studio)
    :help => overlay.show(:help)
  }
}

pub view HelpDialog() {
  <dialog.Dialog class="help" aria-label="How to play" on.close={overlay.close()}>
    <h2 tabindex="-1" autofocus>"How to play"</h2>
    <p>
      "Butterflies in the Amazon sip turtles' tears for the salt. Blink at the right moments, and they'll settle into the crown that the painter wants."
    </p>
    <ol>
      <li>
        <strong>"Blink"</strong>
        " with the button, the picture or Space. The two drinkers at the eyes join the flock, and the two glowing fliers come in."
      </li>
      <li>
        <strong>"Each flier heads for its favorite eye."</strong>
        " If both want the same one, only one can stay, and the other climbs."
      </li>
      <li>
        <strong>"A butterfly bumps only a shyer one,"</strong>
        " which goes on down its own list of perches. Whoever runs out of favorites takes the eye that's still open."
      </li>
      <li>
        <strong>"Above the eyes, the crown only gets bolder."</strong>
        " A tag shows the color that a perch still needs, and that color's initial. Finish in par for three stars."
      </li>
      <li>
        <strong>"Shuffle"</strong>
        " on any portrait sets the same crown with its fliers in another order. It's kept as a studio crown, with a portrait of its own."
      </li>
    </ol>
    <h3>"The studio"</h3>
    <p>
      "Open the Studio to set a crown of your own. Press any butterfly to change its species, and add or remove fliers. The studio lists every crown that blinks can make from there, easiest first, and you can narrow the list by par, symmetry or perch. Pick one, give it a title if you like, and play it or copy its link for a friend. The album keeps those that you've begun."
    </p>
    <div class="wide-only"><shortcuts.Sheet commands={commands}/></div>
    <div class="choices">
      <button class="primary" on.click={overlay.close()}>"Back to the river"</button>
    </div>
  </dialog.Dialog>
}
