test "no denial is repeated until all have been used" (seed: Int) {
  var palette = Palette(Poem.empty(), seed)
  denials = phrases.with_role(:denial)
  expect Set.of(denials.map(_ => palette.pick(:denial))) == Set.of(denials)
}

test "a phrase that the poem has isn't chosen again" (seed: Int) {
  var palette = Palette(Poem.of([:phrase(:pretend), :phrase(:make_believe)]), seed)
  expect palette.pick(:pretense) == :kid_myself
}

test "five plain joins include a connective, an assurance and a hedge" (seed: Int) {
  var palette = Palette(Poem.empty(), seed), roles = Set<Role>()
  for _ in 0..5 {
    roles.add(palette.bridge(:affirmation, :affirmation)[0].role)
  }

  expect roles == Set.of([Role.connective, Role.assurance, Role.hedge])
}
