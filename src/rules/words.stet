// The kinds of text that people enter.
import unicode

// An identifier, such as a part's number or a requirement's. It's compared as it's spelled, so it
// can't have spaces around it.
pub type Code = Text
  where 1 <= it.char_count() <= 64 and unicode.trim(it) == it,
    "must have 1 to 64 characters, and no spaces around them"

pub type Name = Text where has_words(it, 200), "must have 1 to 200 characters, and not be blank"
pub type Prose = Text where has_words(it, 2000), "must have 1 to 2000 characters, and not be blank"

fn has_words(text: Str, most: Int) -> Bool {
  text.char_count() <= most and not unicode.trim(text).is_empty()
}

// These say who signed a report, and for which part and sample. They're only for new input, since
// what's already stored may not fit them.
pub type LegibleName = Name
  where is_legible(it), "needs a letter or a digit, and can't have a control character"

pub type LegibleCode = Code
  where is_legible(it), "needs a letter or a digit, and can't have a control character"

fn is_legible(text: Str) -> Bool {
  text.chars.any(c => is_visible_letter(c) or unicode.is_digit(c))
    and not text.chars.any(
      c => unicode.category(c) is :control | :line_separator | :paragraph_separator
    )
}

// Unicode counts Hangul's fillers as letters, but they look blank.
fn is_visible_letter(c: Char) -> Bool {
  unicode.is_letter(c) and not unicode.is_default_ignorable(c)
}
