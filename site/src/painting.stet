// The picture in a riverbank portrait.
import ./butterfly { Butterfly }
import ./layout { perch_pose }
import ./portrait { Portrait, most_stars }
import ./scenery { Scenery }
import ./species { Perch }
import ./turtle
import ./words

const border = "#fffaea"

pub view Painting(portrait: Portrait, ...svg) {
  <svg
    viewBox="-350 -350 700 820"
    role="img"
    aria-label="{portrait.title}: a turtle crowned in {words.colors(portrait.crown)}"
    ...
  >
    <Scenery light={portrait.light}/>
    <turtle.Body/>
    <turtle.Head lids={0.08}/>
    for perch in Perch.all {
      <g class="painted" transform="{perch_pose(perch).transform()} scale(1.12)">
        <Butterfly species={portrait.crown[Int(perch)]}/>
      </g>
    }
    <path d="M-1800 -1400H1800V1400H-1800ZM-324 -324V346H324V-324Z" fill={border}/>
    <rect x="-324" y="-324" width="648" height="670" fill="none" stroke="#b8923a" stroke-width="4"/>
    <g text-anchor="middle" font-family="Iowan Old Style, Palatino, Georgia, serif" fill="#2f2a22">
      <text y="402" font-size={title_size(portrait.title)} font-style="italic">
        {portrait.title}
      </text>
      <text y="446" font-size="34" fill="#b8860b">{star_row(portrait.stars())}</text>
    </g>
  </svg>
}

// A long title is written smaller, to fit the frame. The widths are generous guesses, in ems, since
// a saved picture may be shown in another font.
fn title_size(title: Str) -> F64 {
  var width = 0.0
  for char in title.chars {
    width += match char {
      'M' | 'W' | 'm' | 'w' | '@' | '%' => 1.05
      'a'..='z' | '0'..='9' | ' ' => 0.58
      '!'..='\u{52f}' => 0.85
      else => 1.3
    }
  }

  min(46.0, (648.0 / width).floor())
}

fn star_row(stars: Int) -> Text { "★".repeat(stars) + "☆".repeat(most_stars - stars) }
