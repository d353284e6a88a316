import ./looks { by_feature }

const standard: Looks = by_feature(_ => 8)

fn stranger(name: Text, ears: looks.Measure) -> Dog {
  Dog { birth_name: name, sex: :male, coat: :ruby, looks: Looks { ..standard, ears } }
}

test "both deductions come off, but show points never go below 0" {
  both = Deductions { heirs_after: 4, is_close_bred: true }
  expect both.show_points(Looks { ..standard, ears: 11 }, standard) == 91 - 12 - 6
  expect both.show_points(by_feature(_ => 3), standard) == 0
  expect Deductions {}.show_points(by_feature(_ => 3), standard) == 10
}

test "a dog of the line loses 3 for each heir after it" {
  line = [stranger("Pip", 8), stranger("Dash", 8), stranger("Toby", 9)]
  expect exhibits_of(line, StudBook()).map(it => it.show_points(standard)) == [94, 97, 97]
}

test "the champion is the first of the best" {
  kennel = [stranger("Pip", 5), stranger("Dash", 9), stranger("Toby", 7)]
  expect champion_of(kennel, StudBook(), standard).dog.birth_name == "Dash"
}
