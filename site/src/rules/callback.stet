// The number on which a held caller is called back.
import unicode

pub const longest = 40

pub type Number = Text where 1 <= it.char_count() <= longest

pub table Refusal | reason: Str {
  blank           | "Enter a number to call back."
  too_long        | "That's too long. Use 40 characters at most."
}

pub fn read(typed: Str) -> Number {
  trimmed = unicode.trim(typed)
  if trimmed.is_empty() { fail Refusal.blank }
  Number.of(trimmed) else fail Refusal.too_long
}
