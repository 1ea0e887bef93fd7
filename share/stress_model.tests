// As model.tests does with stress off, this compares each step of a history with a plain model. In
// the model each sound says whether it's stressed, and no code is shared with the rules.
import ./history { Piece }
import ./mistakes { first_mistake }
import ./orders { Grammar, all_orders }
import ./phonology { Phonology, SoundChange, SoundClass, StressPattern }

// "ai" and "sh" are single sounds, and ə is in no class.
const vowels: List<Text> = ["a", "i", "ā", "ai"]
const consonants: List<Text> = ["t", "s", "h", "sh"]

table Letter | text: Str {
  a          | "a"
  i          | "i"
  long_a     | "ā"
  t          | "t"
  s          | "s"
  h          | "h"
  schwa      | "ə"
}

table Sign | text: Str {
  plain    | ""
  plus     | "[+]"
  minus    | "[-]"
}

type Few<T> = List<T> where it.size <= 3
type Two<T> = List<T> where it.size <= 2
type Neighbor = letter(Letter, Sign) | vowel(Sign) | consonant

data Side { neighbors: Two<Neighbor>, is_at_edge: Bool }

type Event =
  | shift(StressPattern)
  | replace(from: Few<(Letter, Sign)>, into: Few<Letter>)
  | replace_vowels(Sign, into: Few<Letter>)
  | split_by_stress(stressed: Few<Letter>, unstressed: Few<Letter>)

data Change { event: Event, after: Side?, before: Side? }

type DrawnWord = List<Letter?> where it.size <= 9  // None is a stress mark.

test "with stress on, every step of every history is the model's" (
  pattern: StressPattern,
  first: Change,
  others: Two<Change>,
  drawn_word: DrawnWord,
) {
  set_time_limit(2m)
  classes = [
    SoundClass { name: "V", members: vowels.join(" ") },
    SoundClass { name: "C", members: consonants.join(" ") },
  ]

  bare = Phonology { classes, stress: pattern }
  changes = ([first] + others).map(typed).filter(it => first_mistake(it, bare) is none)
  grammar = Grammar(Phonology { ..bare, changes })
  for word in words_to_try(changes, drawn_word) {
    for order in all_orders(changes.size) {
      var expected = old_form(word, pattern)
      for step in history.steps(grammar, word, order) {
        was = shown(expected)
        expected = applied(changes[step.change], expected)
        expect expected.count(it => it.is_stressed) == min(1, vowel_places(expected).size)
        expect (as_drawn(step.before), as_drawn(step.after)) == (was, shown(expected))
        expect step.has_effect() == (was != shown(expected))
      }

      modern = shown(expected).replace("·", "")
      expect grammar.evolve(word, order) == modern
      expect (history.stages(grammar, word, order).last() else modern) == modern
    }
  }
}

fn as_drawn(pieces: [Piece]) -> Text { pieces.map(it => "{it.prefix()}{it.sound}").join("") }

// A drawn word seldom has what a change needs, so this adds some that do, stressed at each place.
fn words_to_try(changes: [SoundChange], drawn_word: [Letter?]) -> List<Text> {
  filler = drawn_word.map(it => Text(it?.text else "ˈ")).join("")
  var words: List<Text> = [filler, "tst", "tāshaitita", "itastiat"]
  for change in changes {
    fitting = tokens("{change.preceded_by}{change.target.cut(' ').0}{change.followed_by}")
      .filter(it => it is not "#" | "[+]" | "[-]")
      .map(it => it.replace("V", "a").replace("C", "t"))
    for at in 0..=fitting.size {
      marked = "{fitting[..at].join("")}ˈ{fitting[at..].join("")}"
      words += [marked, "{fitting.join("")}{marked}{filler}"]
    }
  }

  words
}

// ## As the author would type it

fn typed(change: Change) -> SoundChange {
  (target, replacement): (Text, Text) = match change.event {
    :shift(shift) => return SoundChange { name: "Drawn", target: "", replacement: "", shift }
    :replace(from, into) => (from.map(it => signed(it.0, it.1)).join(""), spelled(into))
    :replace_vowels(sign, into) => ("V{sign.text}", spelled(into))
    :split_by_stress(stressed, unstressed) =>
      ("a[+] a[-]", "{spelled(stressed)} {spelled(unstressed)}")
  }

  SoundChange {
    name: "Drawn",
    target,
    replacement,
    preceded_by: change.after.map(it => "{it.edge()}{it.text()}") else "",
    followed_by: change.before.map(it => "{it.text()}{it.edge()}") else "",
  }
}

fn signed(letter: Letter, sign: Sign) -> Text {
  if letter is :a | :i | :long_a { "{letter.text}{sign.text}" } else { letter.text }
}

fn spelled(run: [Letter]) -> Text {
  if run.is_empty() { "0" } else { run.map(it => Text(it.text)).join("") }
}

fn Side.edge(self) -> Str {
  if @is_at_edge { "#" } else { "" }
}

fn Side.text(self) -> Text {
  @neighbors
    .map(neighbor => match neighbor {
      :letter(letter, sign) => signed(letter, sign)
      :vowel(sign) => "V{sign.text}"
      :consonant => Text("C")
    })
    .join("")
}

// ## The model

data Sound { text: Text, is_stressed: Bool = false }

fn tokens(text: Str) -> List<Text> {
  known = vowels + consonants + ["ə", "ˈ", "V", "C", "#", "[+]", "[-]"]
  longest = known.filter(it => text.starts_with(it)).max_by(it => it.size) else return []
  [longest] + tokens(text[longest.size..])
}

fn sounds_of(text: Str) -> List<Sound> {
  tokens(text).filter(it => it != "ˈ").map(it => Sound { text: it })
}

fn vowel_places(word: [Sound]) -> List<Int> {
  List.filled_by(word.size, at => Int(at)).filter(at => vowels.has(word[at].text))
}

fn stressed_at(place: Int?, word: [Sound]) -> List<Sound> {
  List.filled_by(word.size, at => Sound { text: word[at].text, is_stressed: place == at })
}

fn old_form(text: Str, pattern: StressPattern) -> List<Sound> {
  word = sounds_of(text)
  if tokens(text).find("ˈ") is some(mark)
      and vowel_places(word).first_where(it => it >= mark) is some(at) {
    return stressed_at(at, word)
  }

  by_pattern(pattern, word)
}

fn by_pattern(pattern: StressPattern, word: [Sound]) -> List<Sound> {
  backward = vowel_places(word).reversed()
  is_heavy = backward.size > 1
    and (word[backward[1]].text is "ā" | "ai" or word[backward[1] + 1..backward[0]].size >= 2)
  wanted = match pattern {
    :first => backward.last()
    :last => backward.get(0)
    :second_last => backward.get(1)
    :latin => backward.get(if is_heavy { 1 } else { 2 })
  }

  stressed_at(if wanted is none { backward.last() } else { wanted }, word)
}

// Each symbol of a pattern, and its sign.
fn slots(pattern: Str) -> List<(Text, Text)> {
  var found = List<(Text, Text)>()
  for token in tokens(pattern) {
    if token is "[+]" | "[-]" { found[found.size - 1].1 = token } else { found.push((token, "")) }
  }

  found
}

fn is_at(pattern: Str, start: Int, word: [Sound]) -> Bool {
  for i, (symbol, sign) in slots(pattern) {
    if symbol == "#" and (start + i == -1 or start + i == word.size) { continue }
    sound = word.get(start + i) else return false
    is_there = match symbol {
      "V" => vowels.has(sound.text)
      "C" => consonants.has(sound.text)
      else => symbol == sound.text
    }

    if not is_there or sign == (if sound.is_stressed { "[-]" } else { "[+]" }) { return false }
  }

  true
}

// The number of sounds that the change replaces at this place, and what it writes.
fn swap_at(at: Int, change: SoundChange, word: [Sound]) -> (Int, List<Sound>)? {
  targets: List<Str> = if change.target.is_empty() { [""] } else { change.target.words().list() }
  for i, target in targets {
    size = slots(target).size
    if is_at(target, at, word)
        and is_at(change.preceded_by, at - slots(change.preceded_by).size, word)
        and is_at(change.followed_by, at + size, word)
        and not (change.preceded_by == "#" and at > 0)
        and not (change.followed_by == "#" and at + size < word.size) {
      return (size, sounds_of(change.replacement.words().list()[i]))
    }
  }

  none
}

fn applied(change: SoundChange, word: [Sound]) -> List<Sound> {
  if change.shift is some(pattern) { return by_pattern(pattern, word) }
  var made = List<Sound>(), at = 0, lost_at = 0
  while at <= word.size {
    (size, written) = swap_at(at, change, word) else (0, [])
    replaced = word[at..at + size]
    var heir: Int? = none
    if vowel_places(replaced).find_where(it => replaced[it].is_stressed) is some(nth) {
      places = vowel_places(written)
      heir = if nth < places.size { places[nth] } else { places.last() }
      lost_at = made.size
    }

    made += stressed_at(heir, written)
    if size == 0 and at < word.size { made.push(word[at]) }
    at += max(1, size)
  }

  if made.size > 60 { return word }
  if made.any(it => it.is_stressed) { return made }
  next = vowel_places(made).first_where(it => it >= lost_at)
  stressed_at(if next is none { vowel_places(made).last() } else { next }, made)
}

// The form with its mark, and a dot wherever that text, read afresh, has one sound across a gap.
fn shown(word: [Sound]) -> Text {
  var parts = word.map(it => it.text)
  places = vowel_places(word)
  if places.size > 1 and word.find_where(it => it.is_stressed) is some(at) {
    parts.insert(if at == places[0] { 0 } else if places.has(at - 1) { at } else { at - 1 }, "ˈ")
  }

  afresh = tokens(parts.join(""))
  beginnings = List.filled_by(afresh.size, count => afresh[..count].join(""))
  List
    .filled_by(parts.size, at => {
      if beginnings.has(parts[..at].join("")) { parts[at] } else { "·{parts[at]}" }
    })
    .join("")
}
