test "each species tries its perches in its own order" {
  expect Species.all.map(kind => "{kind.title}: {kind.favorites().map(it => it.title).join(", ")}")
    == [
      "White: right eye, right brow, right crest, top, left crest, left brow",
      "Sulphur: left eye, left brow, left crest, top, right crest, right brow",
      "Purplewing: right eye, right brow, left brow, top, right crest, left crest",
      "Malachite: left eye, top, left brow, right brow, left crest, right crest",
      "Julia: right eye, right crest, left crest, top, right brow, left brow",
      "Morpho: left eye, top, left crest, right crest, left brow, right brow",
    ]
}

test "each species has its own color and boldness" {
  expect Species.all.map(kind => "{kind.title} {kind.color_name} {kind.boldness}") == [
    "White white 1", "Sulphur yellow 2", "Purplewing purple 3", "Malachite green 4",
    "Julia orange 5", "Morpho blue 6",
  ]
}
