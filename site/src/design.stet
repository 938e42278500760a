// A studio crown, as a link or the album names it.
import json { Json }
import unicode
import ./request { Request }
import ./riverbank {
  Crown, Riverbank, is_blinks_away, is_out_of_reach, is_spelled, read_butterflies, read_crown,
}
import ./search { shortest_route }

pub const fewest_fliers = 3
pub const most_fliers = 7

// Anyone can write one of these down, so it may ask for a crown that can't be made.
pub data Design { start: Riverbank, wanted: Crown }
  where fewest_fliers <= start.flock.size <= most_fliers

pub Design is Json

// Reads the three parts of a link, and returns none if any is malformed.
pub fn Design.read(from: Str, flock: Str, to: Str) -> Design? {
  claim if result is some(design) {
    is_spelled(design.start.crown, from)
      and is_spelled(design.start.flock, flock)
      and is_spelled(design.wanted, to)
  }

  claim every design: Design {
    if is_spelled(design.start.crown, from)
        and is_spelled(design.start.flock, flock)
        and is_spelled(design.wanted, to) {
      result is not none
    }
  }

  fliers = try read_butterflies(flock)
  if not fewest_fliers <= fliers.size <= most_fliers { return none }
  Design {
    start: Riverbank { crown: try read_crown(from), flock: fliers },
    wanted: try read_crown(to),
  }
}

// Makes the crown by blinks. Returns none if it isn't one that the studio would list.
pub fn Design.tested(self) -> Request? {
  claim (result is none) == (@wanted == @start.crown or is_out_of_reach(@start, @wanted))
  claim if result is some(request) {
    request.start == @start
      and request.wanted == @wanted
      and is_blinks_away(@start, @wanted, request.par())
  }

  if @wanted == @start.crown { return none }
  Request(@start, try shortest_route(@start, @wanted))
}

pub const usual_title = "Studio Crown"
const longest_title = 24

// Characters are counted as a reader sees them, so that none is cut in two.
pub fn tidy_title(typed: Str) -> Text {
  var plain = ""
  for char in typed.chars {
    plain.push_char(if is_text(char) { char } else { ' ' })
  }

  title = unicode.trim(unicode.first_graphemes(unicode.trim(plain), longest_title))
  if title.is_empty() { usual_title } else { title }
}

// A link can hold control codes, and a saved picture that had one wouldn't open.
fn is_text(char: Char) -> Bool { char is not '\u{0}'..='\u{1f}' | '\u{fffe}' | '\u{ffff}' }
