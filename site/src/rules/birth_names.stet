// The names that dogs are born with. When a list runs out it starts again, with a numeral, as kings
// do.

pub type Sex = male | female

const male_names: List<Text> = [
  "Bijou", "Pompey", "Dash", "Fidelio", "Rupert", "Truffle", "Hector", "Bonbon", "Cosimo", "Pip",
  "Leopold", "Marzipan", "Florian", "Biscuit", "Ludwig", "Crumpet", "Orlando", "Gaspard", "Tybalt",
  "Dumpling", "Casimir", "Nutmeg", "Percival", "Figaro", "Baldwin", "Custard", "Anselm", "Rollo",
  "Ferdinand", "Toby", "Lysander", "Pickle", "Amadeo", "Barnaby", "Conrad", "Fritter", "Horace",
  "Jasper", "Mungo", "Osric", "Quince",
]

const female_names: List<Text> = [
  "Mignonne", "Isolde", "Posy", "Zenobia", "Fifi", "Clotilde", "Syllabub", "Thisbe", "Juno",
  "Praline", "Griselda", "Minette", "Ottoline", "Damson", "Hortense", "Lulu", "Beatrix", "Meringue",
  "Philippa", "Dido", "Rosalind", "Tansy", "Wilhelmina", "Brioche", "Celeste", "Dulcie", "Eulalia",
  "Flora", "Ginevra", "Honey", "Inez", "Jonquil", "Lavinia", "Maud", "Nerissa", "Olympia",
  "Perdita", "Sabine", "Trifle", "Ursula", "Violetta",
]

const numerals: List<Text> = ["", " II", " III", " IV", " V"]

// The name of the dog of this sex that has `count` others before it. `start` is where in the list
// the first name is taken from, so that reigns don't all begin with the same dogs.
pub fn nth_name(sex: Sex, count: Int, start: Int) -> Text {
  names = if sex == :male { male_names } else { female_names }
  round = count / names.size
  names[(start + count).floor_mod(names.size)] + (numerals.get(round) else " {round + 1}")
}

test "no two dogs are born with the same name" (start: u16) {
  names = Sex.all.flat_map(sex => List.filled_by(300, count => nth_name(sex, count, start)))
  expect Set.of(names).size == 600
}
