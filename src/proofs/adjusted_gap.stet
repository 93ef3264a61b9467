// Why the narrowest spread that reaches an adjusted gap can stand for it.
part of adjusted_gap

proof fn a_wider_spread_reaches_too(
  spread: Int,
  wider: Int,
  gap: Int,
  scatter: Int,
  menu: MenuScatter,
) {
  require scatter >= 0
  claim if 0 <= spread <= wider and reaches(spread, gap, scatter, menu) {
    reaches(wider, gap, scatter, menu)
  }
}

proof fn the_narrowest_stands_for_it(whole: Int, gap: Int, scatter: Int, menu: MenuScatter) {
  require scatter >= 0, whole >= 0, reaches(whole, gap, scatter, menu)
  require whole == 0 or not reaches(whole - 1, gap, scatter, menu)
  claim stands_for(whole, gap, scatter, menu)

  prove every spread: Size { (spread >= whole) == reaches(spread, gap, scatter, menu) } by {
    a_wider_spread_reaches_too(whole, spread, gap, scatter, menu)
    a_wider_spread_reaches_too(spread, whole - 1, gap, scatter, menu)
  }

  unfold stands_for(whole, gap, scatter, menu)
}
