fn portrait(number: Int, blinks: Size) -> Portrait {
  Portrait { number, title: "Test", light: :noon, crown: [:white; 7], blinks, par: 3 }
}

test "par earns three stars, and up to two blinks more earn two" {
  expect [3, 4, 5, 6, 40].map(blinks => portrait(1, blinks).stars()) == [3, 2, 2, 1, 1]
}

test "the album counts the stars of each crown's best portrait" {
  var album = Album {}
  for (number, blinks) in [(1, 9), (1, 4), (1, 7), (2, 3), (4, 8)] {
    album.add(portrait(number, blinks))
  }

  expect album.stars() == 2 + 3 + 1
  expect album.first_missing(1) == 3 and album.first_missing(4) == 5
}
