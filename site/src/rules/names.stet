// Names for dogs. When a list runs out it starts again, with a numeral, as kings do. The keeper may
// give a puppy another.
import unicode

pub const longest_name = 20

pub type Sex = male | female

const male_names: List<Text> = [
  "Bijou", "Pompey", "Dash", "Fidelio", "Rupert", "Truffle", "Hector", "Bonbon", "Cosimo", "Pip",
  "Leopold", "Marzipan", "Florian", "Biscuit", "Ludwig", "Crumpet", "Orlando", "Gaspard", "Tybalt",
  "Dumpling", "Casimir", "Nutmeg", "Percival", "Figaro", "Baldwin", "Custard", "Anselm", "Rollo",
  "Ferdinand", "Toby", "Lysander", "Pickle", "Amadeo", "Barnaby", "Conrad", "Fritter", "Horace",
  "Jasper", "Mungo", "Osric", "Quince",
]

const female_names: List<Text> = [
  "Mignonne", "Isolde", "Posy", "Zenobia", "Fifi", "Clotilde", "Syllabub", "Thisbe", "Juno",
  "Praline", "Griselda", "Minette", "Ottoline", "Damson", "Hortense", "Lulu", "Beatrix", "Meringue",
  "Philippa", "Dido", "Rosalind", "Tansy", "Wilhelmina", "Brioche", "Celeste", "Dulcie", "Eulalia",
  "Flora", "Ginevra", "Honey", "Inez", "Jonquil", "Lavinia", "Maud", "Nerissa", "Olympia",
  "Perdita", "Sabine", "Trifle", "Ursula", "Violetta",
]

const numerals: List<Text> = ["", " II", " III", " IV", " V"]

// The name of the dog of this sex that has `count` others before it. `start` is where in the list
// the first name is taken from, so that reigns don't all begin with the same dogs.
pub fn nth_name(sex: Sex, count: Int, start: Int) -> Text {
  names = if sex == :male { male_names } else { female_names }
  round = count / names.size
  names[(start + count).floor_mod(names.size)] + (numerals.get(round) else " {round + 1}")
}

fn tidied(typed: Str) -> Text { unicode.words(typed).join(" ") }

// Unicode doesn't call these invisible, but they're drawn as nothing: Braille's blank, the marks of
// an annotation or a missing object, and music's null notehead.
fn is_drawn_blank(c: Char) -> Bool { c is '\u{2800}' | '\u{fff9}'..='\u{fffc}' | '\u{1d159}' }

fn is_visible(c: Char) -> Bool {
  not (c.is_space()
    or unicode.is_default_ignorable(c)
    or unicode.category(c) == :control
    or is_drawn_blank(c))
}

pub fn can_be_seen(text: Str) -> Bool { text.chars.any(c => is_visible(c)) }

// It goes by the characters that a reader would count. So a joiner or a variation selector stays
// with the visible one that it follows, and a direction mark, which is never part of another, goes.
fn without_hidden(typed: Str) -> Text {
  var kept = ""
  for character in unicode.graphemes(typed) {
    if can_be_seen(character) {
      kept.add(character)
    } else if character.chars.any(c => c.is_space()) {
      kept.add(" ")
    }
  }

  kept
}

// The name that a puppy goes by, when the keeper has typed this.
pub fn name_from(typed: Str, present: Str) -> Text {
  name = tidied(without_hidden(typed))
  if can_be_seen(name) { name } else { present }
}

// A letter and its accents are one character, however they were typed.
pub fn length_of(name: Str) -> Int { unicode.grapheme_count(name) }

// Hidden characters don't rule a name out, since saves may have them.
pub fn can_be_given(name: Str) -> Bool {
  1 <= length_of(name) <= longest_name and name == tidied(name)
}

expect name_from("  Wolfgang   Waggletooth  ", "Figaro") == "Wolfgang Waggletooth"
expect name_from("\u{3000}Sir\u{a0} \tWagsalot\n", "Figaro") == "Sir Wagsalot"
expect name_from(each("", "   ", "\u{a0}"), "Flora II") == "Flora II"
expect not can_be_given(each("", " ", " Button", "Button ", "Sir  Wagsalot"))

test "a name has 20 characters at most, however many bytes they take" {
  character = each("W", "ë", "e\u{308}", "犬", "🐶", "🐕\u{200d}🦺")
  expect can_be_given(character) and can_be_given(character.repeat(20))
  expect not can_be_given(character.repeat(21))
}

test "only spaces and hidden characters are changed in what's typed, and only its length can rule it out" (
  pieces: List<(Text, u8)>,
) {
  typed = "x" + pieces.map(((text, spaces)) => text + " ".repeat(Int(spaces) % 3)).join("")
  name = name_from(typed, "Figaro")
  expect name.chars.filter(c => is_visible(c)) == typed.chars.filter(c => is_visible(c))
  if typed.chars.all(c => is_visible(c) or c.is_space()) {
    expect unicode.words(name) == unicode.words(typed)
  }

  expect name_from(name, "Figaro") == name
  expect not name.contains("  ") and not name.ends_with(" ")
  expect can_be_given(name) == (length_of(name) <= 20)
}

test "no name is given twice" (start: u16) {
  given = Sex.all.flat_map(sex => List.filled_by(300, count => nth_name(sex, count, start)))
  expect Set.of(given).size == 600
}
