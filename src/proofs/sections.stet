// The lemma behind the claim that sections leave no gap and don't overlap.
part of sections

proof fn sections_before(all: [Section], level: Level, x: Int, count: Int) {
  require are_sections_of(all, level) and 0 <= count < all.size
  claim all[..count].count(section => section.has(x))
    == if count > 0 and x < level.checkpoints[count - 1] { 1 } else { 0 }

  if count > 0 { sections_before(all, level, x, count - 1) }
}
