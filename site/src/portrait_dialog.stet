// The dialog that presents a portrait, from which it can be played again, shuffled or saved.
import browser
import icons { Icon }
import widgets/dialog
import ./choosing
import ./commissions { CrownId }
import ./held_keys { ignore_held_press }
import ./overlay
import ./painting { Painting }
import ./portrait { Portrait }
import ./riverbank { spelling }
import ./words

table Shuffle    | remark: Str {
  not_asked      | ""
  searching      | words.shuffling
  no_other_order | words.no_other_order
}

pub view PortraitDialog(id: CrownId, portrait: Portrait) {
  var shuffle = Shuffle.not_asked

  // A task ends with its view, so leaving the portrait calls the shuffle off.
  task find_another_order {
    run while @shuffle == :searching

    if not await choosing.begin_shuffled(id, portrait.title) { @shuffle = :no_other_order }
  }

  // In a small window, the focus would otherwise scroll the picture out of sight.
  task show_picture_first {
    await next_draw()
    Window.scroll("portrait-dialog", 0, 0)
  }

  <dialog.Dialog
    id="portrait-dialog"
    class="portrait"
    aria-label="Your portrait"
    on.close={overlay.close()}
    on.keydown={ignore_held_press(event)}
  >
    <Painting id="portrait" portrait={portrait}/>
    <p class="verdict">{words.verdict(portrait)}</p>
    <p class="remark" role="status">{@shuffle.remark}</p>
    <div class="choices">
      <button on.click={choosing.return_to(id, portrait.title)}>
        <Icon name={icons.rotate_ccw}/>"Play again"
      </button>
      <button on.click={@shuffle = :searching}><Icon name={icons.shuffle}/>"Shuffle"</button>
      <button on.click={save_picture(id)}><Icon name={icons.download}/>"Save picture"</button>
      <button class="primary" autofocus on.click={choosing.begin_after(id)}>
        "Next crown"<Icon name={icons.arrow_right}/>
      </button>
    </div>
  </dialog.Dialog>
}

fn save_picture(id: CrownId) {
  painting = document.element("svg#portrait")
  markup = XMLSerializer().serialize_to_string(painting)
  name = match id {
    :numbered(number) => "{number}"
    :studio(design) => spelling(design.wanted)
  }

  Files.download(Files.from_bytes("crown-{name}.svg", "image/svg+xml", markup))
}
