// Invents crowns for the numbers past the last commission. A number always gives the same crown.
import random { Rng }
import ./commissions { Commission, Light, commissions }
import ./request { Request }
import ./riverbank { Crown, Riverbank, is_blinks_away }
import ./search { shortest_route }
import ./species { Species }

const candidates = 600
const blinks_a_candidate = 6

const first_words: List<Text> = [
  "Rainy", "Drifting", "Sunlit", "Sleepy", "Blackwater", "Sandbar", "Upriver", "Misty",
  "Floodplain",
]

const second_words: List<Text> = [
  "Garland", "Diadem", "Wreath", "Tiara", "Halo", "Coronet", "Bonnet",
]

// Crowns are numbered from 1.
pub fn numbered(number: Int) -> Commission {
  require number >= 1
  claim result.id == :numbered(number)

  commissions().get(number - 1) else wild_commission(number)
}

// Plays many random routes on a few random riverbanks, and asks for the handsomest crown that came
// of one.
fn wild_commission(number: Int) -> Commission {
  spec asked = result.request
  claim result.id == :numbered(number)

  // Its par is the fewest blinks that can make it.
  claim is_blinks_away(asked.start, asked.wanted, asked.par()) and asked.par() <= 6

  var rng = random.new(number)
  var best = random_request(edit rng)
  for _ in 1..candidates {
    candidate = random_request(edit rng)
    if beauty(candidate) > beauty(best) { best = candidate }
  }

  route = shortest_route(best.start, best.wanted) else panic("a route has just led to this crown")
  Commission {
    id: :numbered(number),
    title: "{pick(edit rng, first_words)} {pick(edit rng, second_words)}",
    advice: "This is a wild crown, which the page has just dreamed up and played through. There are always more.",
    light: pick(edit rng, Light.all),
    request: Request(best.start, route),
  }
}

fn pick<T: Copy>(edit rng: Rng, choices: [T]) -> T { choices[rng.below(choices.size)] }

fn random_request(edit rng: Rng) -> Request {
  start = random_riverbank(edit rng)
  Request(start, List.filled_by(blinks_a_candidate, _ => Size(rng.below(start.flock.size))))
}

// The crown begins pale and symmetrical, and the flock has a few bolder species.
fn random_riverbank(edit rng: Rng) -> Riverbank {
  pale: [Species; 3] = [:white, :white, :sulphur]
  (brow, crest, top) = (pick(edit rng, pale), pick(edit rng, pale), pick(edit rng, pale))
  kinds = rng.sample(Species.all.filter(kind => kind != :white), 4)
  eye = pick(edit rng, kinds)
  Riverbank {
    crown: [eye, brow, crest, top, crest, brow, eye],
    flock: List.filled_by(6 + rng.below(2), _ => pick(edit rng, kinds)),
  }
}

// Symmetry counts for most, then how much has to change, and then the number of colors.
fn beauty(request: Request) -> Int {
  var score = Set.of(request.wanted).size
  for at, wanted in request.wanted {
    if wanted == request.wanted[request.wanted.size - 1 - at] { score += 2 }
    if wanted != request.start.crown[at] { score += 1 }
  }

  score
}
