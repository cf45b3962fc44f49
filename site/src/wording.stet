// How a name looks to a person, who can't see every character that's in it. A name is stored and
// shown as `name_to_store` leaves it, but it's checked and compared by its `visible_text`.
import unicode

// These aren't spaces to Unicode, but they're drawn as one.
const wide_blanks = "\u{2800}\u{3164}\u{ffa0}"

// The flags of England, Scotland and Wales are this one, followed by unseen tags that spell the
// country.
const black_flag = "🏴"

const joiner: Char = '\u{200d}'

fn is_blank(c: Char) -> Bool { c.is_space() or wide_blanks.contains("{c}") }

fn is_tag(c: Char) -> Bool { c is '\u{e0020}'..='\u{e007f}' }

// These are ASCII's control codes, and then Delete and Latin-1's.
fn is_control(c: Char) -> Bool { c is '\u{0}'..='\u{1f}' | '\u{7f}'..='\u{9f}' }

// These bracket a note that's set above the text. Unicode doesn't list them as ignorable.
fn is_annotation_mark(c: Char) -> Bool { c is '\u{fff9}'..='\u{fffb}' }

fn shows_nothing(c: Char) -> Bool {
  (is_control(c) or is_annotation_mark(c) or unicode.is_default_ignorable(c)) and not is_blank(c)
}

// What's kept of a typed name. An unseen character that's part of an emoji or a letter stays, since
// it may change how that looks. One that stands alone goes, since it could turn the text around.
pub fn name_to_store(typed: Str) -> Text {
  var name = ""
  for letter in unicode.graphemes(typed) {
    if not letter.chars.all(shows_nothing) { name.add(letter) }
  }

  unicode.trim(name)
}

// A name as it reads, with one space between its words, and nothing unseen but what makes an emoji.
pub fn visible_text(name: Str) -> Text {
  var shown = ""
  for letter in unicode.graphemes(name) {
    var is_joined = false
    for c in letter.chars {
      if is_blank(c) {
        shown.add(" ")
      } else if not shows_nothing(c) {
        // Emoji are symbols, and a joiner makes one of two, so 👩‍🚀 doesn't read as 👩🚀. Before
        // anything else it's left out, or it could make two names that look alike differ.
        if is_joined and unicode.is_punctuation_or_symbol(c) { shown.push_char(joiner) }
        shown.push_char(c)
      } else if letter.starts_with(black_flag) and is_tag(c) {
        shown.push_char(c)
      }

      is_joined = c == joiner
    }
  }

  unicode.words(shown).join(" ")
}

// Two names have the same key if they read alike, apart from case.
pub fn key(name: Str) -> Text { unicode.name_key(visible_text(name)) }
