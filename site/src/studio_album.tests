fn design(flock: Str) -> Design {
  Design.read("WWWWWWW", flock, "WWWGWWW") else panic("that's well formed")
}

fn portrait(title: Str, blinks: Size) -> Portrait {
  Portrait { number: none, title, light: :noon, crown: [:white; 7], blinks, par: 2 }
}

test "a portrait has the title under which its best score was first earned" {
  var album = StudioAlbum {}, titles = List<Text>()
  for (title, blinks) in [("First", 4), ("Worse", 5), ("Better", 3), ("Equal", 3)] {
    album.add(design("BOG"), portrait(title, blinks))
    titles.push(album.portraits[design("BOG")].title)
  }

  expect titles == ["First", "First", "Better", "Better"] and album.stars() == 2
}

test "the same flock, begun from another flier, makes another crown" {
  var album = StudioAlbum {}
  for flock in ["BOG", "OGB"] { album.add(design(flock), portrait("Same", 2)) }
  expect album.portraits.size == 2 and album.stars() == 6
}
