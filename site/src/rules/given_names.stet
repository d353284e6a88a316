// The names that the keeper gives to puppies. They're only for show: the rules know each dog by its
// birth name.
import unicode
import ./breeding { Dog }

pub const longest_name = 20

// What the moves have called each puppy, by its birth name.
pub type GivenNames { recorded: Map<Text, Text> = Map() }
  // No name that's been given is empty or too long.
  claim every _, name in @recorded { 1 <= length_of(name) <= 20 }

pub fn GivenNames.new() -> GivenNames { GivenNames {} }

pub fn GivenNames.give(edit self, puppy: Dog, name: Text) {
  proved require fits_in_a_move(name)

  @recorded[puppy.birth_name] = name
}

// What a dog goes by. Several dogs may go by the same name.
pub fn GivenNames.name_of(self, dog: Dog) -> Text {
  // Whatever a save holds, no dog is left with a name that can't be seen.
  claim result == dog.birth_name or can_be_seen(result)

  @given_to(dog) else dog.birth_name
}

// It's none for a dog that goes by its birth name.
pub fn GivenNames.given_to(self, dog: Dog) -> Text? {
  name_from(try @recorded.get(dog.birth_name), dog)
}

// The rule for names, whether they're typed or come from a save. It's none if the puppy keeps its
// birth name, since the text is that name or has nothing to see.
pub fn name_from(text: Str, puppy: Dog) -> Text? {
  name = tidied(without_hidden(text))
  if can_be_seen(name) and name != puppy.birth_name { name } else { none }
}

// A letter and its accents are one character, however they were typed.
pub fn length_of(name: Str) -> Int { unicode.grapheme_count(name) }

// Whatever `name_from` gives will fit, unless it's too long. So will a name with hidden characters,
// since the page once saved those, and its saves have to open.
pub fn fits_in_a_move(name: Str) -> Bool {
  1 <= length_of(name) <= longest_name and name == tidied(name)
}

fn tidied(typed: Str) -> Text { unicode.words(typed).join(" ") }

// Unicode doesn't call these invisible, but they're drawn as nothing: Braille's blank, the marks of
// an annotation or a missing object, and music's null notehead.
fn is_drawn_blank(c: Char) -> Bool { c is '\u{2800}' | '\u{fff9}'..='\u{fffc}' | '\u{1d159}' }

fn is_visible(c: Char) -> Bool {
  not (c.is_space()
    or unicode.is_default_ignorable(c)
    or unicode.category(c) == :control
    or is_drawn_blank(c))
}

pub fn can_be_seen(text: Str) -> Bool { text.chars.any(c => is_visible(c)) }

// It goes by the characters that a reader would count. So a joiner or a variation selector stays
// with the visible one that it follows, and a direction mark, which is never part of another, goes.
fn without_hidden(typed: Str) -> Text {
  var kept = ""
  for character in unicode.graphemes(typed) {
    if can_be_seen(character) {
      kept.add(character)
    } else if character.chars.any(c => c.is_space()) {
      kept.add(" ")
    }
  }

  kept
}
