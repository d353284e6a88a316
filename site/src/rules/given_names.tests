import ./game { Game, Move }
import ./looks { by_feature }

fn puppy_called(birth_name: Text) -> Dog {
  Dog { birth_name, sex: :female, coat: :ruby, looks: by_feature(_ => 8) }
}

const celeste = puppy_called("Celeste")

expect name_from("  Wolfgang   Waggletooth  ", celeste) == "Wolfgang Waggletooth"
expect name_from("\u{3000}Sir\u{a0} \tWagsalot\n", celeste) == "Sir Wagsalot"

expect name_from(each("", "   ", "\u{a0}", "Flora II", " Flora  II"), puppy_called("Flora II"))
  is none

expect not fits_in_a_move(each("", " ", " Button", "Button ", "Sir  Wagsalot"))

test "a name has 20 characters at most, however many bytes they take" {
  character = each("W", "ë", "e\u{308}", "犬", "🐶", "🐕\u{200d}🦺")
  expect fits_in_a_move(character) and fits_in_a_move(character.repeat(20))
  expect not fits_in_a_move(character.repeat(21))
}

test "only spaces and hidden characters are changed in what's typed, and only its length can rule it out" (
  pieces: List<(Text, u8)>,
) {
  typed = "x" + pieces.map(((text, spaces)) => text + " ".repeat(Int(spaces) % 3)).join("")
  name = name_from(typed, celeste) else panic("an x can be seen")
  expect name.chars.filter(c => is_visible(c)) == typed.chars.filter(c => is_visible(c))
  if typed.chars.all(c => is_visible(c) or c.is_space()) {
    expect unicode.words(name) == unicode.words(typed)
  }

  expect name_from(name, celeste) == name
  expect not name.contains("  ") and not name.ends_with(" ")
  expect fits_in_a_move(name) == (length_of(name) <= 20)
}

// What Celeste of reign 4242 goes by, if a save has her kept under this name.
fn shown_from_save(name: Str) -> Text {
  var game = Game(4242)
  for move in [Move.commission(:van_tyke), :send_portrait, :accept(:barkendam), :see_litter] {
    game.play(move)
  }

  game.play(:keep_as(1, name))
  game.names.name_of(game.heir)
}

// Each piece of a name, and what should be left of it.
table Piece    | typed: Str               | left: Str {
  letter       | "W"                      | "W"
  accented     | "e\u{308}"               | "e\u{308}"
  hebrew       | "ש"                      | "ש"
  persian      | "\u{645}\u{200c}\u{631}" | "\u{645}\u{200c}\u{631}"
  chillu       | "\u{d28}\u{d4d}\u{200d}" | "\u{d28}\u{d4d}\u{200d}"
  service_dog  | "🐕\u{200d}🦺"           | "🐕\u{200d}🦺"
  heart        | "\u{2764}\u{fe0f}"       | "\u{2764}\u{fe0f}"
  tagged_flag  | "🏴\u{e0067}\u{e007f}"   | "🏴\u{e0067}\u{e007f}"
  space        | " "                      | " "
  tab          | "\t"                     | " "
  loose_joiner | " \u{200d}\u{fe0f}"      | " "
  zero_width   | "\u{200b}"               | ""
  soft_hyphen  | "\u{ad}"                 | ""
  byte_order   | "\u{feff}"               | ""
  override     | "\u{202e}"               | ""
  isolate      | "\u{2067}"               | ""
  arabic_mark  | "\u{61c}"                | ""
  braille      | "\u{2800}"               | ""
  filler       | "\u{3164}\u{200c}"       | ""
  control      | "\u{0}"                  | ""
}

test "a name is what can be seen of it, whether it's typed or comes from a save" (
  pieces: List<Piece>,
) {
  typed = pieces.map(piece => "{piece.typed}").join("")
  seen = pieces.map(piece => "{piece.left}").join("").words().list().join(" ")
  given: Text? = if seen.is_empty() { none } else { seen }
  expected = given else "Celeste"
  expect name_from(typed, celeste) == given and name_from(expected, celeste) == given

  // Saves hold names in which only the spaces were tidied.
  saved = unicode.words(typed).join(" ")
  if 1 <= length_of(saved) <= 20 and not pieces.has(:byte_order) {
    expect shown_from_save(saved) == expected
  }
}

fn chars_with(property: Str) -> List<Char> {
  ranges = unicode.property_ranges(property) else panic("Unicode has no {property}")
  ranges.chunks(2)
    .list()
    .flat_map(range => List.filled_by(range[1] - range[0] + 1, i => Char(range[0] + i)))
}

test "no character that Unicode calls invisible is a name by itself" {
  for hidden in chars_with("Default_Ignorable_Code_Point") + chars_with("Cc") {
    expect name_from("{hidden}{hidden} {hidden}", celeste) is none
  }
}

// U+0600 clings to whatever follows it.
test "no direction mark is left in a name, wherever it stands" {
  marks = chars_with("Bidi_Control")
  expect marks.size == 12
  for mark in marks {
    for part in ["a", "ש", "🐶", "\u{600}", "e\u{308}"] {
      expect shown_from_save("{mark}{part}{mark}{part}{mark}") == "{part}{part}"
    }
  }
}
