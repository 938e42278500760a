import ./commissions { commissions }
import ./game { Game }

fn studio_crown(flock: Str) -> CrownId {
  :studio(Design.read("WWWWWWW", flock, "WWWGWWW") else panic("that's well formed"))
}

fn win(edit album: Album, crown: CrownId, blinks: Size, par: Size, title: Str = "Test") {
  number = crown.number()
  album.add(crown, Portrait { number, title, light: :noon, crown: [:white; 7], blinks, par })
}

test "the album counts the stars of each crown's best portrait" {
  var album = Album {}
  for (number, blinks) in [(1, 9), (1, 4), (1, 7), (2, 3), (4, 8)] {
    win(edit album, :numbered(number), blinks, par: 3)
  }

  expect album.stars() == 2 + 3 + 1
  expect album.first_missing(1) == 3 and album.first_missing(4) == 5
}

test "a portrait has the title under which its best score was first earned" {
  var album = Album {}, titles = List<Text>()
  for (title, blinks) in [("First", 4), ("Worse", 5), ("Better", 3), ("Equal", 3)] {
    win(edit album, studio_crown("BOG"), blinks, par: 2, title: title)
    titles.push(album.portraits[studio_crown("BOG")].title)
  }

  expect titles == ["First", "First", "Better", "Better"] and album.stars() == 2
}

test "the same flock, begun from another flier, makes another crown" {
  var album = Album {}
  for flock in ["BOG", "OGB"] { win(edit album, studio_crown(flock), 2, par: 2) }
  expect album.portraits.size == 2 and album.stars() == 6
}

test "a crown that's finished, or back at its start, takes no room" {
  request = commissions()[0].request
  crown = each(CrownId.numbered(1), studio_crown("BOG"))
  var album = Album {}
  album.keep_blinks(crown, Game.after(request, [0]).route_to_keep(), "Test")
  expect album.routes.size == 1
  album.keep_blinks(
    crown,
    Game.after(request, each<List<Size>>([], [0, 3])).route_to_keep(),
    "Test",
  )
  expect album == Album {}
}
