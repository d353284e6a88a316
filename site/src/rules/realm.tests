import ./habits { honest }
import ./looks { distance }

fn realm_of(seed: Int) -> Realm {
  var rng = random.new(seed)
  Realm(edit rng)
}

claim every court: Court { Int(court.painter) == Int(court) }

test "every painter lies, and each kind of lie is told by someone" (seed: u32) {
  all_habits = Painter.all.map(painter => realm_of(seed).habits(painter))
  expect not all_habits.has(honest)
  expect all_habits.any(habits => habits.hides_underbite)
  expect all_habits.any(habits => habits.follows_fashion)
}

test "a fashion is the standard, with two features taken to extremes" (seed: u32) {
  realm = realm_of(seed)
  for year in first_year..jubilee_year {
    fashion = realm.fashion(year)
    expect distance(fashion.looks, realm.standard) == 10
    for craze in fashion.crazes {
      is_more = fashion.looks.at(craze.feature) > realm.standard.at(craze.feature)
      expect is_more == craze.is_for_more
    }
  }
}

test "some foreign painter plays to each court's passion" (seed: u32) {
  realm = realm_of(seed)
  for court in Court.all {
    passion = realm.passion(court)
    expect Painter.all.any(painter => {
      shift = realm.habits(painter).shifts.at(passion.feature)
      painter != court.painter and shift * passion.direction() > 0
    })
  }
}
