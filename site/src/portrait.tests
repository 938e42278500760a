test "par earns three stars, and up to two blinks more earn two" {
  stars = [3, 4, 5, 6, 40].map(
    blinks => Portrait {
      number: 1,
      title: "",
      light: :noon,
      crown: [:white; 7],
      blinks,
      par: 3,
    }.stars()
  )
  expect stars == [3, 2, 2, 1, 1]
}
