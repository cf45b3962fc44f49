// How a name looks to a person, who can't see every character that's in it.
import unicode

// These aren't spaces to Unicode, but they're drawn as one.
const wide_blanks = "\u{2800}\u{3164}\u{ffa0}"

// The flags of England, Scotland and Wales are this one, followed by unseen letters.
const black_flag = "🏴"

const joiner: Char = '\u{200d}'

fn is_blank(c: Char) -> Bool { c.is_space() or wide_blanks.contains("{c}") }

fn shows_nothing(c: Char) -> Bool {
  is_control = Int(c) < 0x20 or 0x7f <= Int(c) < 0xa0 or 0xfff9 <= Int(c) <= 0xfffb
  (is_control or unicode.is_default_ignorable(c)) and not is_blank(c)
}

// What's kept of a typed name. An unseen character that's part of an emoji or a letter stays, since
// it may change how that looks. One that stands alone goes, since it could turn the text around.
pub fn tidied(typed: Str) -> Text {
  var name = ""
  for letter in unicode.graphemes(typed) {
    if not letter.chars.all(shows_nothing) { name.add(letter) }
  }

  unicode.trim(name)
}

// A name as it reads, with one space between its words, and nothing unseen but what makes an emoji.
pub fn as_read(name: Str) -> Text {
  var shown = ""
  for letter in unicode.graphemes(name) {
    var is_joined = false
    for c in letter.chars {
      if is_blank(c) {
        shown.add(" ")
      } else if not shows_nothing(c) {
        if is_joined and unicode.is_punctuation_or_symbol(c) { shown.push_char(joiner) }
        shown.push_char(c)
      } else if letter.starts_with(black_flag) and 0xe0020 <= Int(c) <= 0xe007f {
        shown.push_char(c)
      }

      is_joined = c == joiner
    }
  }

  unicode.words(shown).join(" ")
}

// Two names have the same key if they read alike, apart from case.
pub fn key(name: Str) -> Text { unicode.name_key(as_read(name)) }
