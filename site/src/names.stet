// What a balloon may be called.
import unicode

pub const longest_name = 30
pub const name_rule = "A name needs 1 to {longest_name} characters."

pub type Name = Text where 1 <= it.char_count() <= longest_name and unicode.trim(it) == it

pub fn name_from(typed: Str) -> Name? { Name.of(unicode.trim(typed)) }

pub fn is_same_name(a: Str, b: Str) -> Bool { unicode.name_key(a) == unicode.name_key(b) }

expect name_from("  Moby ") == "Moby" and name_from("\u{3000}a  b\t") == "a  b"
expect name_from(each("", "   ", "\u{a0}")) is none

test "a name has up to 30 characters, however many bytes they take" {
  letter = each("x", "ë", "月", "🎈")
  expect name_from(" {letter.repeat(30)} ") == letter.repeat(30)
  expect name_from(letter.repeat(31)) is none
}

expect is_same_name("Moby", "MOBY") and is_same_name("Zoë", "ZOE\u{308}")
expect not is_same_name("Zoë", "Zoe") and not is_same_name("a b", "ab")
