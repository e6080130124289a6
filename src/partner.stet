// The partner's share of the writing. A seed settles its choice among phrases that are equally
// good.
import ./bridges { Palette }
import ./flags { is_sound, need_at, serves }
import ./poems { Poem }

fn rewrite_gap(edit poem: Poem, gap: Size, edit palette: Palette) {
  require gap < poem.gaps.size
  claim poem.statements == old poem.statements
  claim serves(poem, gap)
  claim every other in 0..poem.gaps.size {
    if other != gap { poem.gaps[other] == (old poem).gaps[other] }
  }

  run = palette.bridge(need_at(poem, gap, :downward), need_at(poem, gap, :upward))
  poem.set_gap(gap, run)
}

// Rewrites the gaps that are flagged.
pub fn mend(edit poem: Poem, seed: Int) {
  claim is_sound(poem)

  // The writer's statements, their order and the phrases that work are all left alone.
  claim poem.statements == old poem.statements
  claim every gap in 0..poem.gaps.size {
    if serves(old poem, gap) { poem.gaps[gap] == (old poem).gaps[gap] }
  }

  var palette = Palette(poem, seed)
  for gap in 0..poem.gaps.size {
    if not flags.at_gap(poem, gap).is_empty() { rewrite_gap(edit poem, gap, edit palette) }
  }

  proof flags.sound_if_every_gap_serves(poem)
}
