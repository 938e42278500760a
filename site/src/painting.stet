// A riverbank portrait, and the dialog that presents it.
import browser
import icons { Icon }
import widgets/dialog
import ./butterfly { Butterfly }
import ./choosing
import ./commissions { CrownId }
import ./controls { ignore_held_press }
import ./layout { perch_pose }
import ./overlay
import ./portrait { Portrait, most_stars }
import ./riverbank { spelling }
import ./scenery { Scenery }
import ./species { Perch }
import ./turtle
import ./words

const border = "#fffaea"

pub view Painting(portrait: Portrait, ...svg) {
  <svg
    viewBox="-350 -350 700 820"
    role="img"
    aria-label="{portrait.title}: a turtle crowned in {words.colors(portrait.crown)}"
    ...
  >
    <Scenery light={portrait.light}/>
    <turtle.Body/>
    <turtle.Head lids={0.08}/>
    for perch in Perch.all {
      <g class="painted" transform="{perch_pose(perch).transform()} scale(1.12)">
        <Butterfly species={portrait.crown[Int(perch)]}/>
      </g>
    }
    <path d="M-1800 -1400H1800V1400H-1800ZM-324 -324V346H324V-324Z" fill={border}/>
    <rect x="-324" y="-324" width="648" height="670" fill="none" stroke="#b8923a" stroke-width="4"/>
    <g text-anchor="middle" font-family="Iowan Old Style, Palatino, Georgia, serif" fill="#2f2a22">
      <text y="402" font-size={title_size(portrait.title)} font-style="italic">
        {portrait.title}
      </text>
      <text y="446" font-size="34" fill="#b8860b">{star_row(portrait.stars())}</text>
    </g>
  </svg>
}

// A long title is written smaller, to fit the frame. The widths are generous guesses, in ems, since
// a saved picture may be shown in another font.
fn title_size(title: Str) -> F64 {
  var width = 0.0
  for char in title.chars {
    width += match char {
      'M' | 'W' | 'm' | 'w' | '@' | '%' => 1.05
      'a'..='z' | '0'..='9' | ' ' => 0.58
      '!'..='\u{52f}' => 0.85
      else => 1.3
    }
  }

  min(46.0, (648.0 / width).floor())
}

fn star_row(stars: Int) -> Text { "★".repeat(stars) + "☆".repeat(most_stars - stars) }

fn save_picture(id: CrownId) {
  painting = document.element("svg#portrait")
  markup = XMLSerializer().serialize_to_string(painting)
  name = match id {
    :numbered(number) => "{number}"
    :studio(design) => spelling(design.wanted)
  }

  Files.download(Files.from_bytes("crown-{name}.svg", "image/svg+xml", markup))
}

table Shuffle    | remark: Str {
  not_asked      | ""
  searching      | "Looking for another order…"
  no_other_order | "No other order can make this crown."
}

pub view PortraitDialog(id: CrownId, portrait: Portrait) {
  var shuffle = Shuffle.not_asked

  // A task ends with its view, so leaving the portrait calls the shuffle off.
  task find_another_order {
    run while @shuffle == :searching

    if not await choosing.begin_shuffled(id, portrait.title) { @shuffle = :no_other_order }
  }

  // In a small window, the focus would otherwise scroll the picture out of sight.
  task show_picture_first {
    await next_draw()
    Window.scroll("portrait-dialog", 0, 0)
  }

  <dialog.Dialog
    id="portrait-dialog"
    class="portrait"
    aria-label="Your portrait"
    on.close={overlay.close()}
    on.keydown={ignore_held_press(event)}
  >
    <Painting id="portrait" portrait={portrait}/>
    <p class="verdict">{words.verdict(portrait)}</p>
    <p class="remark" role="status">{@shuffle.remark}</p>
    <div class="choices">
      <button on.click={choosing.return_to(id, portrait.title)}>
        <Icon name={icons.rotate_ccw}/>"Play again"
      </button>
      <button on.click={@shuffle = :searching}><Icon name={icons.shuffle}/>"Shuffle"</button>
      <button on.click={save_picture(id)}><Icon name={icons.download}/>"Save picture"</button>
      <button class="primary" autofocus on.click={choosing.begin_after(id)}>
        "Next crown"<Icon name={icons.arrow_right}/>
      </button>
    </div>
  </dialog.Dialog>
}
