const sitter = Looks { ears: 6, muzzle: 12, jaw: 11, eyes: 4, brow: 8, figure: 15 }
const fashion = Looks { ears: 16, muzzle: 2, jaw: 2, eyes: 9, brow: 8, figure: 7 }

test "a shift changes its own feature, and stops at the end of the scale" {
  habits = honest.with_shift(:ears, 4).with_shift(:muzzle, -3).with_shift(:figure, 5)
  expect habits.paint(sitter, fashion) == Looks { ..sitter, ears: 10, muzzle: 9, figure: 16 }
}

test "an underbite is painted level, and no correction brings it back" {
  habits = Habits { hides_underbite: true }
  picture = habits.paint(sitter, fashion)
  expect picture == Looks { ..sitter, jaw: 2 }
  expect habits.correct(picture, fashion) == picture
}

test "fashion pulls every feature halfway" {
  habits = Habits { follows_fashion: true }
  picture = habits.paint(sitter, fashion)
  expect picture == Looks { ears: 11, muzzle: 7, jaw: 6, eyes: 7, brow: 8, figure: 11 }
  expect habits.correct(picture, fashion) == Looks { ..sitter, jaw: 10, eyes: 5 }
}

test "a painter who hides an underbite doesn't hide a weak jaw" {
  habits = Habits { hides_underbite: true }
  expect habits.certainty(habits.paint(sitter, fashion)) == :at_best
  expect habits.certainty(habits.paint(Looks { ..sitter, jaw: 1 }, fashion)) == :exact
}
