// The cloth's name, which travels in its swatch file.
import bytes { Bytes }

const max_characters = 200

// With no control characters, a name can't pass for another line of the summary.
pub data Name { text: Text } where is_name(text)

pub Name is Bytes { is_saved = true }

fn is_name(text: Str) -> Bool {
  1 <= text.char_count() <= max_characters
    and not text.char_list().any(character => Int(character) is 0..=0x1f | 0x7f..=0x9f)
}

pub fn Name.read(typed: [u8]) -> Name? {
  claim if result is some(name) { name.text.bytes == typed }

  text = try typed.utf8()
  if is_name(text) { Name { text } } else { none }
}

test "a name is 1 to 200 characters, however many bytes they take" {
  (character, count) = (each("x", " ", "é", "格", "🧵", "\u{301}"), each(0, 1, 200, 201))
  typed = character.repeat(count)
  expect Name.read(typed)?.text == if count is 1 | 200 { some(typed) } else { none }
}

test "a control character is refused, and its neighbors aren't" {
  expect Name.read("a{each("\u{0}", "\t", "\n", "\u{1f}", "\u{7f}", "\u{85}", "\u{9f}")}") is none
  expect Name.read("a{each(" ", "~", "\u{a0}", "\u{200f}", "\u{2028}", "\u{10ffff}")}") is not none
}

expect Name.read(['a', 0xe9]) is none
