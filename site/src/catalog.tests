import ./riverbank { spelling }
import ./species { Species }

fn lines(requests: [Request]) -> List<Text> {
  requests.map(request => "{spelling(request.wanted)} {request.par()}")
}

test "crown 6's riverbank makes 31 crowns, of par 1 to 7" {
  listed = catalog(Riverbank.spelled("WYWYWYW", "BWGBGB"))
  expect [1, 2, 3, 4, 5, 6, 7].map(par => listed.count(it => it.par() == par))
    == [4, 6, 5, 6, 5, 3, 2]
  expect lines(listed)[0] == "GYWYWYW 1" and lines(listed)[29..] == ["YGBBYGY 7", "BGBBYGW 7"]
}

test "the list goes by par, and then by boldness from the left eye" {
  expect lines(catalog(Riverbank.spelled("WWWWWWW", "BOG"))) == [
    "GWWWWWO 1", "BWWWWWO 1", "BWWGWWW 1", "WWWGWWW 2", "WWWGWWO 2", "GWWWWWW 2", "BWWWWWW 2",
    "WWWWWWO 3", "BWWGWWO 3",
  ]
}

test "a riverbank of one species makes no other crown" {
  expect catalog(Riverbank.spelled("WWWWWWW", "WWW")).is_empty()
}

test "a flock of seven can make hundreds of crowns" {
  set_time_limit(120s)
  (crown, flock, count) = each(("OWPWPWO", "BBPGGOP", 374), ("WWPYPYB", "BOOGOPG", 652))
  expect catalog(Riverbank.spelled(crown, flock)).size == count
}

// Visits every riverbank, with no fingerprints, and sorts the lines as text.
fn plain_lines(start: Riverbank) -> List<Text> {
  var banks: List<Riverbank> = [start], distances = Map<Riverbank, Int>(), pars = Map<Text, Int>()
  distances[start] = 0
  var at = 0
  while at < banks.size {
    for leader in 0..start.flock.size {
      next = banks[at].blink(leader).after
      if distances.has(next) { continue }
      distances[next] = distances[banks[at]] + 1
      banks.push(next)
      if next.crown != start.crown {
        _ = pars.get_or_insert(spelling(next.crown), distances[next])
      }
    }

    at += 1
  }

  pars.keys()
    .sorted_by(crown => (pars[crown], crown.bytes.map(letter => "WYPGOB".find(letter) else 9)))
    .map(crown => "{crown} {pars[crown]}")
}

test "the list is what a plain walk through every riverbank finds" (
  crown: Crown,
  fliers: [Species; 4],
) {
  start = Riverbank { crown, flock: fliers[..each(3, 4)] }
  expect lines(catalog(start)) == plain_lines(start)
}

test "the list can be narrowed by par, symmetry and perches, all together" {
  listed = catalog(Riverbank.spelled("OWPWPWO", "BBPGGOP"))
  expect listed.count(it => Filter {}.allows(it)) == 374
  expect listed.count(it => Filter { is_symmetrical: true }.allows(it)) == 13
  expect lines(listed.filter(it => Filter { par: 9 }.allows(it))) == ["BPOPOPO 9"]
  var filter = Filter { par: 8, is_symmetrical: true }
  filter.sitters[3] = :morpho
  expect lines(listed.filter(it => filter.allows(it))) == ["WGOBOGW 8", "PPOBOPP 8"]
}
