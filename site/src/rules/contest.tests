import ./breeding { Dog }
import ./looks { by_feature }

const standard: Looks = by_feature(_ => 8)

// A perfect dog, which has lost 3 points for each of these steps.
fn down_by(steps: Size) -> Exhibit {
  dog = Dog { birth_name: "Pip", sex: :male, coat: :ruby, looks: standard }
  Exhibit { dog, deductions: Deductions { heirs_after: steps } }
}

// Each rival is its champion's steps down, its stake, and whether the wager is taken.
fn contest_of(our_steps: Size, rivals: [(Size, Stake, Bool)]) -> Contest {
  wagers = List.filled_by(rivals.size, i => {
    (steps, stake, is_taken) = rivals[i]
    Wager {
      court: Court.all[i],
      terms: Terms { champion: down_by(steps), expected: 0, stake },
      is_taken,
    }
  })

  Contest { ours: down_by(our_steps), painter: :le_bark, wagers }
}

test "a wager wins its stake or loses twice that, unless it's tied or wasn't taken" {
  contest = contest_of(3, [(4, 6, true), (2, 2, true), (3, 6, true), (0, 6, false), (9, 2, false)])
  expect contest.wagers.map(wager => contest.winnings(wager, standard)) == [6, -4, 0, 0, 0]
  expect contest.honors(standard) == 93
}

test "honors never go below 0" { expect contest_of(30, [(0, 6, true)]).honors(standard) == 0 }

test "equals share a place, and the next place is passed over" {
  contest = contest_of(3, [(4, 6, true), (2, 2, true), (3, 6, true), (2, 6, false), (9, 2, false)])
  expect contest.ranking(standard).map(it => "{it.place} {it.house.title()}")
    == ["1 Barkendam", "1 Bellechien", "3 Whitepaw", "3 Perragon", "5 Schnauzburg", "6 Cucciola"]
}

test "the titles' steps begin at 55, 79, 94 and 106" {
  expect [0, 54, 55, 78, 79, 93, 94, 105, 106, 130].map(honors => Int(title_for(honors)))
    == [0, 0, 1, 1, 2, 2, 3, 3, 4, 4]
}

expect Title.all.map(title => "{title.words}") == [
  "Keeper of the Royal Geese", "Under-Keeper of the Bowls", "Keeper in Ordinary",
  "Knight of the Leash", "Lord High Keeper",
]
