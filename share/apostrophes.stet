// The five apostrophes, which all count as '. They're folded at two different times:
// - The curly ones are saved in a class or a change as they were typed, and folded as that's read.
// - The two that Unicode counts as letters are folded on their way in. Folding them as saved text
//   is read would alter the forms of a language that was saved with one (old_data.stet).

const curly: [Str] = ["’", "‘"]
const letters: [Str] = ["\u{2bc}", "\u{2bb}"]  // IPA's ʼ, and the okina ʻ

// Whether a language reads the two letters as ', or keeps them `apart` as sounds of their own.
pub type Apostrophes = alike | apart

pub fn is_curly_apostrophe(symbol: Char) -> Bool { curly.has("{symbol}") }

pub fn has_letter_apostrophe(text: Str) -> Bool { letters.any(it => text.contains(it)) }

pub fn fold_curly(text: Str) -> Text { fold(text, curly) }

pub fn Apostrophes.fold_letters(self, typed: Str) -> Text {
  if self is :apart { typed } else { fold(typed, letters) }
}

fn fold(text: Str, apostrophes: [Str]) -> Text {
  var folded = Text(text)
  for apostrophe in apostrophes {
    if text.contains(apostrophe) { folded = folded.replace(apostrophe, "'") }
  }

  folded
}
