// The kinds of text that people enter.
import unicode

// An identifier, such as a part's number or a requirement's. It's compared as it's spelled, so it
// can't have spaces around it.
pub type Code = Text
  where 1 <= it.char_count() <= 64 and unicode.trim(it) == it,
    "must have 1 to 64 characters, and no spaces around them"

pub type Name = Text where has_words(it, 200), "must have 1 to 200 characters, and not be blank"
pub type Prose = Text where has_words(it, 2000), "must have 1 to 2000 characters, and not be blank"

fn has_words(text: Str, most: Int) -> Bool {
  text.char_count() <= most and not unicode.trim(text).is_empty()
}
