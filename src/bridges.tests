import ./samples { link }

test "no denial is repeated until all have been used" (seed: Int) {
  book = Phrasebook.stock()
  var palette = Palette(Poem.empty(), book, seed)
  denials = book.with_role(:denial)
  expect Set.of(denials.map(_ => palette.pick(:denial))) == Set.of(denials)
}

test "a phrase that the poem has isn't chosen again" (seed: Int) {
  book = Phrasebook.stock()
  var palette = Palette(Poem.of([link(:pretend), link(:make_believe)]), book, seed)
  expect palette.pick(:pretense) == :stock(:kid_myself)
}

test "five plain joins include a connective, an assurance and a hedge" (seed: Int) {
  book = Phrasebook.stock()
  var palette = Palette(Poem.empty(), book, seed), roles = Set<Role>()
  for _ in 0..5 {
    roles.add(palette.bridge(:affirmation, :affirmation)[0].role())
  }

  expect roles == Set.of([Role.connective, Role.assurance, Role.hedge])
}
