// What an earlier release may have saved that no call would take today, and the allowances for it.
// It all has to go on giving the same forms, so the saved types still allow it.
// 1. A word, a class, a change or a suggestion may have a loose accent, with no letter before it.
// 2. A change may write a sound that's too long, have an accent on a class or on #, or have a
//    character that can't be seen. A word or a suggestion may have such a character too, which
//    needs no allowance.
// 3. A word, a class, a change, a chosen form or a suggestion may have ʼ or ʻ.
// 4. A chosen form may have an accent that's encoded apart from its letter.
import unicode
import ./apostrophes { Apostrophes, has_letter_apostrophe }
import ./letters { has_loose_accent }
import ./mistakes { Mistake, first_mistake, mistake_apart_from_loose_accents }
import ./phonology { ChangeField, Phonology, SoundChange, SoundClass }
import ./sounds { listed_in }
import ./verdicts { Answer }
import ./vocabulary { Spelling, Word }

// ## 1. Loose accents

// Such a sound is drawn on the letter before it, so no dot or ˈ may come between them.
pub fn is_loose_accent(sound: Str) -> Bool {
  not unicode.split_prefix_where(sound, it => unicode.mark_category(it) is not none).0.is_empty()
}

// Whether an edit of the classes brings in a sound with a loose accent. One that was there may
// stay, even if its class gets another letter.
pub fn adds_loose_accent(was: [SoundClass], now: [SoundClass]) -> Bool {
  (earlier, later) = (listed_in(was), listed_in(now))
  later.any(sound => {
    has_loose_accent(sound) and later.count(it => it == sound) > earlier.count(it => it == sound)
  })
}

// A saved suggestion can't bring one into the words, and nor can a test word that's made from a
// saved word or class.
pub fn may_become_word(spelling: Spelling) -> Bool { not has_loose_accent(spelling) }

// ## 2. Changes that would now be refused

// Such a change can be renamed, but any other edit has to mend it.
pub fn mistake_in_edit(was: SoundChange, now: SoundChange, phonology: Phonology) -> Mistake? {
  if now.unnamed() == was.unnamed() { none } else { first_mistake(now, phonology) }
}

// The mistake that an edit of the classes would bring into a change. One that it had already isn't
// the edit's doing, and nor is a loose accent, which it has whatever the classes are.
pub fn mistake_caused(change: SoundChange, was: [SoundClass], now: [SoundClass]) -> Mistake? {
  mistake = mistake_apart_from_loose_accents(change, now)
  if mistake == mistake_apart_from_loose_accents(change, was) { none } else { mistake }
}

// ## 3. The apostrophes ʼ and ʻ

// A language keeps them apart from ' for as long as it has one where that could decide a form. One
// in a name, a meaning, an answer or a waiting suggestion decides none.
pub fn apostrophes_of(phonology: Phonology, words: [Word]) -> Apostrophes {
  has_one = words.any(it => has_letter_apostrophe(it.spelling))
    or phonology.classes.any(it => has_letter_apostrophe(it.members))
    or phonology.changes.any(
      change => ChangeField.all.any(it => has_letter_apostrophe(change.text_in(it)))
    )
  if has_one { :apart } else { :alike }
}

// So a suggestion may have one that its language doesn't keep apart.
pub fn suggested_word(saved: Spelling, apostrophes: Apostrophes) -> Spelling {
  apostrophes.fold_letters(saved)
}

// ## 4. Forms with an accent apart from its letter

// `sounds.spell` now joins the two, so Workshop's upgrade from its first version does the same.
pub fn respelled(answer: Answer) -> Answer {
  match answer.verdict {
    :accepted(form) => Answer { ..answer, verdict: :accepted(unicode.nfc(form)) }
    :set_aside(form) => Answer { ..answer, verdict: :set_aside(unicode.nfc(form)) }
    :irregular(_) => answer
  }
}
