test "a flier that loses its eye to the second is reported only where it ends up" {
  expect report(Riverbank.spelled("WWWWWWW", "GB").blink(0))
    == "Morpho takes the left eye, Malachite the top and White the right eye."
}
