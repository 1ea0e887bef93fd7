// Which vowel of a form is stressed, and how that's written.
import unicode
import ./letters { stress_mark }
import ./old_data
import ./phonology { SoundClass, StressPattern }
import ./sounds { Sounds, members_of }

// A word at some point in its history. `stressed` is a position in `sounds`, so there's never more
// than one stress. It's none if stress is off, or if there's no vowel.
pub data Form { sounds: Sounds, stressed: Int? = none }

// What a language with stress on needs to know. `pattern` is that of its old words.
pub type Stress { pattern: StressPattern, vowels: Set<Text>, long_vowels: Set<Text> }

pub fn vowels_of(classes: [SoundClass]) -> Sounds { members_of("V", classes) else [] }

pub fn Stress.new(pattern: StressPattern, classes: [SoundClass]) -> Stress {
  vowels = vowels_of(classes)
  Stress { pattern, vowels: Set.of(vowels), long_vowels: Set.of(vowels.filter(it => is_long(it))) }
}

fn is_long(vowel: Str) -> Bool {
  unicode.nfd(vowel).contains("\u{304}") or unicode.grapheme_count(vowel) > 1
}

// The sounds of an old word, without its stress marks. No sound reaches across a mark.
pub fn unmarked(word: Str, digraphs: [Text]) -> Sounds {
  word.split_text(stress_mark).list().flat_map(part => sounds.split(part, digraphs))
}

// The first mark stresses the next vowel. If there's no such vowel, the pattern decides.
pub fn Stress.old_form(self, word: Str, digraphs: [Text]) -> Form {
  claim @is_well_placed(result.stressed, result.sounds)

  all = unmarked(word, digraphs)
  mark_at = sounds.split(word.cut_text(stress_mark).0, digraphs).size
  stressed = @next_vowel(all, mark_at) else @placed_by(@pattern, all)
  Form { sounds: all, stressed }
}

pub fn Stress.placed_by(self, pattern: StressPattern, word: [Text]) -> Int? {
  claim @is_well_placed(result, word)

  if pattern is :first { return @next_vowel(word, 0) }

  // In a word that's too short, this stops at the first vowel.
  last = try @previous_vowel(word, word.size)
  if pattern is :last { return last }
  second_last = @previous_vowel(word, last) else return last
  is_heavy = @long_vowels.has(word[second_last]) or last - second_last > 2
  if pattern is :second_last or is_heavy { return second_last }
  @previous_vowel(word, second_last) else second_last
}

// The first vowel from this position on, or else the word's last.
pub fn Stress.placed_from(self, start: Int, word: [Text]) -> Int? {
  claim @is_well_placed(result, word)

  @next_vowel(word, start) else @previous_vowel(word, word.size)
}

// The vowel that has `rank` others before it, or the last if there aren't that many.
pub fn Stress.vowel_of_rank(self, rank: Int, run: [Text]) -> Int? {
  var found = try @next_vowel(run, 0)
  for _ in 0..rank { found = @next_vowel(run, found + 1) else break }
  found
}

pub fn Stress.is_vowel(self, sound: Text) -> Bool { @vowels.has(sound) }

fn Stress.next_vowel(self, word: [Text], start: Int) -> Int? {
  for at in start..word.size {
    if @is_vowel(word[at]) { return at }
  }

  none
}

fn Stress.previous_vowel(self, word: [Text], end: Int) -> Int? {
  word[..end].find_last_where(sound => @is_vowel(sound))
}

// The sound that the stress mark is written before. A form with just one vowel has no mark.
pub fn Stress.mark_position(self, form: Form) -> Int? {
  // A form has a mark just if it has two or more vowels.
  claim if @is_well_placed(form.stressed, form.sounds) {
    (result is not none) == any i, one in form.sounds {
      any j, other in form.sounds { i < j and @is_vowel(one) and @is_vowel(other) }
    }
  }

  stressed = try form.stressed
  if @previous_vowel(form.sounds, stressed) is none {
    return @next_vowel(form.sounds, stressed + 1).map(_ => 0)
  }

  previous = form.sounds[stressed - 1]
  if @is_vowel(previous) or old_data.is_loose_accent(previous) { stressed } else { stressed - 1 }
}

// ## For claims

// Whether the stress is on a vowel of this word, or else the word has no vowel.
pub spec fn Stress.is_well_placed(self, stressed: Int?, word: [Text]) -> Bool {
  if stressed is some(at) {
    0 <= at < word.size and @is_vowel(word[at])
  } else {
    every sound in word { not @is_vowel(sound) }
  }
}
