import ./habits { honest }
import ./looks { distance }

fn realm_of(seed: Int) -> Realm {
  var rng = random.new(seed)
  Realm(edit rng)
}

claim every court: Court { Int(court.painter) == Int(court) }

test "every painter lies, and each kind of lie is told by someone" (seed: u32) {
  all_habits = Painter.all.map(painter => realm_of(seed).habits(painter))
  expect not all_habits.has(honest)
  expect all_habits.any(habits => habits.hides_underbite)
  expect all_habits.any(habits => habits.follows_fashion)
}

test "no painter would carry a perfect dog past the end of the scale" (
  seed: u32,
  painter: Painter,
) {
  realm = realm_of(seed)
  expect realm.habits(painter).leaves_room_for(realm.standard)
}

test "a fashion is the standard, with two features taken to extremes" (seed: u32) {
  realm = realm_of(seed)
  for year in first_year..jubilee_year {
    fashion = realm.fashion(year)
    expect distance(fashion.looks, realm.standard) == 10
    for craze in fashion.crazes {
      is_more = fashion.looks.at(craze.feature) > realm.standard.at(craze.feature)
      expect is_more == craze.is_for_more
    }
  }
}

// The claims and the model both read a realm through these functions, so neither would notice.
test "each year has its own fashion, and each court and painter its own entry" (seed: u32) {
  realm = realm_of(seed)
  expect List.filled_by(7, i => realm.fashion(1660 + i)) == realm.fashions
  expect Court.all.map(court => realm.stock(court)) == realm.stocks
  expect Court.all.map(court => realm.passion(court)) == realm.passions
  expect Painter.all.map(painter => realm.habits(painter)) == realm.painters
}

test "some foreign painter plays to each court's passion" (seed: u32) {
  realm = realm_of(seed)
  for court in Court.all {
    passion = realm.passion(court)
    expect Painter.all.any(painter => {
      shift = realm.habits(painter).shifts.at(passion.feature)
      painter != court.painter and shift * passion.direction() > 0
    })
  }
}
