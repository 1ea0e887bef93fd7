// Which characters are letters, and where an accent may stand.
import unicode

// Unicode counts this as a letter, so it's a sound in a language whose stress is off.
pub const stress_mark = "ˈ"

pub fn is_letter(letter: Char) -> Bool {
  letter is '\'' | '-'
    or (unicode.is_letter(letter) and not unicode.is_upper(letter))
    or unicode.mark_category(letter) is not none
}

pub fn is_spelled(text: Str) -> Bool { text.chars.all(letter => is_letter(letter)) }

pub const accent_advice = "An accent needs a letter before it."

// Whether some accent has no letter before it. That would be a sound of its own, though it looks
// like part of its neighbor.
pub fn has_loose_accent(text: Str) -> Bool {
  var follows_letter = false
  for symbol in without_unseen(text).chars {
    if unicode.mark_category(symbol) is none {
      follows_letter = unicode.is_letter(symbol) and symbol != 'ˈ'
    } else if not follows_letter {
      return true
    }
  }

  false
}

// Pasted text can have characters that don't show, and would make two things that look alike
// differ.
pub fn without_unseen(typed: Str) -> Text {
  var shown = ""
  for letter in typed.chars {
    if not unicode.is_default_ignorable(letter) { shown.push_char(letter) }
  }

  shown
}
