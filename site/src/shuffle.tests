import ./catalog { catalog }
import ./riverbank { spelling }

// The flocks that these many shuffles give, each once and in alphabetical order.
fn flocks(from: Str, flock: Str, to: Str, shuffles: Int = 60) -> List<Text> {
  design = Design.read(from, flock, to) else panic("that's well formed")
  var found = Set<Text>()
  for seed in 0..shuffles {
    if shuffled(design, seed) is some(request) { _ = found.add(spelling(request.start.flock)) }
  }

  found.keys().sorted()
}

test "three fliers have just one other order" {
  expect flocks("WWWWWWW", "BOG", "BWWGWWO") == ["BGO"]
  expect flocks("WWWWWWW", "BGO", "BWWGWWO") == ["BOG"]
}

test "the same ring, begun from another flier, isn't another order" {
  expect flocks("WWWWWWW", "BBOO", "BWWWWWO") == ["BOBO"]
  expect flocks("YYWYWYY", "OOBOO", "YYOYOYY").is_empty()
  expect flocks("WWWWWWW", "BBB", "BWWBWWW").is_empty()
}

test "an order in which the crown can't be made is never offered" {
  // Of the five other rings, these are the two that keep the Sulphurs side by side.
  expect flocks("BYWGWYG", "YYGGB", "YYYGWYW").map(ring).sorted() == ["BGGYY", "BGYYG"]

  // Of fifteen rings, only the one that's shuffled can make this crown.
  expect Design.read("BYWPWWG", "YYYYBGG", "BGYBPWW")?.tested() is not none
  expect flocks("BYWPWWG", "YYYYBGG", "BGYBPWW", shuffles: 1).is_empty()
}

test "a ring is always written the same way" {
  expect flocks("WWWWWWW", "BOBO", "BWWWWWO") == ["BOOB"]
}

// A ring's name is the first, in the alphabet, of the ways to write it.
fn ring(letters: Str) -> Text {
  twice = letters + letters
  List.filled_by(letters.size, at => copy twice[at..at + letters.size]).min() else ""
}

// Every way to write these letters down, repeats and all.
fn anagrams(letters: Str) -> List<Text> {
  if letters.is_empty() { return [""] }
  var found = List<Text>()
  for at in 0..letters.size {
    for rest in anagrams(letters[..at] + letters[at + 1..]) {
      found.push(letters[at..at + 1] + rest)
    }
  }

  found
}

test "shuffles give just the other rings whose studio lists the crown, at the par that it gives" {
  (from, flock) = each(("WWWWWWW", "BOGP"), ("BYWGWYG", "YYGGB"), ("OYYYYYO", "OOPBP"))
  start = Riverbank.spelled(from, flock)
  var pars = Map<(Text, Text), Size>()
  for order in Set.of(anagrams(flock).map(ring)) {
    if order == ring(flock) { continue }
    for listed in catalog(Riverbank.spelled(from, order)) {
      pars[(order, spelling(listed.wanted))] = listed.par()
    }
  }

  for listed in catalog(start) {
    wanted = spelling(listed.wanted)
    var found = Map<(Text, Text), Size>()
    for seed in 0..30 {
      request = shuffled(Design { start, wanted: listed.wanted }, seed) else continue
      expect request.start.crown == start.crown and request.start.flock[0] == start.flock[0]
      found[(ring(spelling(request.start.flock)), spelling(request.wanted))] = request.par()
    }

    var expected = copy pars
    expected.retain((pair, _) => pair.1 == wanted)
    expect found == expected
  }
}
