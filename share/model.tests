// Every proof takes for granted what a change does to a word. So this draws whole languages, writes
// them out as an author would, and compares each step of a history with a plain model. The model
// works from the drawn values, and shares no code with sounds.stet or rules.stet.
import ./history
import ./mistakes { notation_mistake }
import ./orders { Grammar, all_orders }
import ./phonology { Phonology, SoundChange, SoundClass }

// There are few, so that changes often meet. The last three are one sound only if C lists them.
table Sound | text: Str {
  a         | "a"
  t         | "t"
  s         | "s"
  h         | "h"
  nasal_e   | "ɛ\u{303}"
  ts        | "ts"
  sh        | "sh"
  tsh       | "tsh"
}

type Few<T> = List<T> where it.size <= 2
type Class = vowel | consonant
type Symbol = sound(Sound) | class(Class)

data Neighbors { symbols: Few<Symbol>, is_at_edge: Bool }
data Run { first: Sound, second: Sound? }

type Event =
  | insert(Run)
  | merge(first: Run, second: Run?, into: Run?)
  | pair(first: (Run, Run?), second: (Run, Run?))
  | merge_class(class: Class, into: Run?)
  | pair_vowels(first: Run?, second: Run?)
  | into_vowels(first: Run, second: Run)

data Change { event: Event, after: Few<Neighbors>, before: Few<Neighbors> }
data Alphabet { has_ts: Bool, has_sh: Bool, has_tsh: Bool }

type DrawnWord = List<Sound> where it.size <= 6

test "every step of every history is the model's" (
  alphabet: Alphabet,
  first: Change,
  others: Few<Change>,
  drawn_word: DrawnWord,
) {
  changes = ([first] + others).filter(it => alphabet.makes_sense(it))
  grammar = Grammar(Phonology { classes: alphabet.classes(), changes: changes.map(typed) })
  for word in words_to_try(changes, drawn_word, alphabet) {
    for order in all_orders(changes.size) {
      var expected = alphabet.sounds_of(word)
      steps = history.steps(grammar, word, order)
      expect steps.map(it => it.change) == order
      for step in steps {
        (before, after) = alphabet.applied(changes[step.change], expected)
        expect step.before.map(it => (it.sound, it.is_marked)) == before
        expect step.after.map(it => (it.sound, it.is_marked)) == after
        expect step.before.map(it => it.follows_dot) == alphabet.dots(expected)
        expected = after.map(it => it.0)
        expect step.after.map(it => it.follows_dot) == alphabet.dots(expected)
      }

      expect grammar.evolve(word, order) == expected.join("")
      expect (history.stages(grammar, word, order).last() else word) == expected.join("")
    }
  }
}

test "a drawn change is refused only if it makes no sense" (alphabet: Alphabet, change: Change) {
  expect (notation_mistake(typed(change), alphabet.classes()) is none)
    == alphabet.makes_sense(change)
}

// A drawn word seldom has a change's surroundings, so this adds some that are made to.
fn words_to_try(changes: [Change], drawn_word: [Sound], alphabet: Alphabet) -> List<Text> {
  filler = drawn_word.map(it => Text(it.text)).join("")
  var words: List<Text> = [filler, "tatshɛ\u{303}saats"]
  for change in changes {
    left = change.after.last().map(it => alphabet.runs_of(it)[0]) else []
    right = change.before.last().map(it => alphabet.runs_of(it)[0]) else []
    for (from, _) in alphabet.swaps(change.event) {
      fitting = (left + from + right).join("")
      words += [fitting, "{fitting}{filler}{fitting}"]
    }
  }

  words
}

// ## As the author would type it

fn Alphabet.classes(self) -> List<SoundClass> {
  Class.all.map(it => SoundClass { name: letter_of(it), members: @members(it).join(" ") })
}

table letter_of(class: Class) -> Str {
  :vowel     => "V"
  :consonant => "C"
}

fn typed(change: Change) -> SoundChange {
  (target, replacement): (Text, Text) = match change.event {
    :insert(run) => ("", spelled(run))
    :merge(first, second, into) => ("{spelled(first)} {spelled(second)}", spelled(into))
    :pair((a, new_a), (b, new_b)) =>
      ("{spelled(a)}, {spelled(b)}", "{spelled(new_a, "∅")},{spelled(new_b, "0")}")
    :merge_class(class, into) => (letter_of(class), spelled(into))
    :pair_vowels(first, second) => ("V", "{spelled(first, "0")} {spelled(second, "∅")}")
    :into_vowels(first, second) => ("{spelled(first)} {spelled(second)}", "V")
  }

  SoundChange {
    name: "Drawn",
    target,
    replacement,
    preceded_by: change.after.map(it => "{edge_of(it)}{symbols_of(it)}").join(" "),
    followed_by: change.before.map(it => "{symbols_of(it)}{edge_of(it)}").join(", "),
  }
}

fn spelled(run: Run?, nothing: Str = "") -> Text {
  if run is some(it) { "{it.first.text}{it.second?.text else ""}" } else { nothing }
}

fn edge_of(neighbors: Neighbors) -> Str {
  if neighbors.is_at_edge { "#" } else { "" }
}

fn symbols_of(neighbors: Neighbors) -> Text {
  neighbors.symbols
    .map(symbol => match symbol {
      :sound(sound) => Text(sound.text)
      :class(class) => Text(letter_of(class))
    })
    .join("")
}

// ## The model

type Sounds = List<Text>
type Marked = List<(Text, Bool)>

fn Alphabet.members(self, class: Class) -> Sounds {
  if class is :vowel { return ["a", "ɛ\u{303}"] }
  var consonants: Sounds = ["t", "s"]  // h is in no class.
  if @has_ts { consonants.push("ts") }
  if @has_sh { consonants.push("sh") }
  if @has_tsh { consonants.push("tsh") }
  consonants
}

fn Alphabet.sounds_of(self, text: Str) -> Sounds {
  known = @members(:vowel) + @members(:consonant) + ["h", "V", "C"]
  longest = known.filter(it => text.starts_with(it)).max_by(it => it.size) else return []
  [longest] + @sounds_of(text[longest.size..])
}

// For each sound, whether the form, read afresh, has one sound across the gap before it.
fn Alphabet.dots(self, word: [Text]) -> List<Bool> {
  afresh = @sounds_of(word.join(""))
  beginnings = List.filled_by(afresh.size, count => afresh[..count].join(""))
  List.filled_by(word.size, at => not beginnings.has(word[..at].join("")))
}

fn Alphabet.sounds_in(self, run: Run?) -> Sounds { @sounds_of(spelled(run)) }

fn Alphabet.swaps(self, event: Event) -> List<(Sounds, Sounds)> {
  vowels = @members(:vowel)
  match event {
    :insert(run) => [([], @sounds_in(run))]
    :merge(first, none, into) => [(@sounds_in(first), @sounds_in(into))]
    :merge(first, some(second), into) => @swaps(:pair((first, into), (second, into)))
    :pair(first, second) => [first, second].map(it => (@sounds_in(it.0), @sounds_in(it.1)))
    :merge_class(class, into) => @members(class).map(it => (@sounds_of(it), @sounds_in(into)))
    :pair_vowels(first, second) => [
      ([vowels[0]], @sounds_in(first)),
      ([vowels[1]], @sounds_in(second)),
    ]
    :into_vowels(first, second) => [
      (@sounds_in(first), [vowels[0]]),
      (@sounds_in(second), [vowels[1]]),
    ]
  }
}

fn Alphabet.makes_sense(self, change: Change) -> Bool {
  swaps = @swaps(change.event)
  is_anywhere = stated(change.after).is_empty() and stated(change.before).is_empty()
  swaps.any(it => it.0 != it.1)
    and swaps.all(swap => swaps.count(it => it.0 == swap.0) == 1)
    and not (change.event is :insert(_) and is_anywhere)
}

fn stated(side: [Neighbors]) -> List<Neighbors> {
  side.filter(it => it.is_at_edge or not it.symbols.is_empty())
}

// Every run of sounds that these neighbors stand for.
fn Alphabet.runs_of(self, neighbors: Neighbors) -> List<Sounds> {
  var runs: List<Sounds> = [[]]
  for symbol in @sounds_of(symbols_of(neighbors)) {
    options: Sounds = match symbol {
      "V" => @members(:vowel)
      "C" => @members(:consonant)
      else => [symbol]
    }

    runs = runs.flat_map(run => options.map(it => run + [it]))
  }

  runs
}

fn Alphabet.is_between(self, change: Change, left: [Text], right: [Text]) -> Bool {
  (after, before) = (stated(change.after), stated(change.before))
  is_after = after.any(it => @runs_of(it).any(run => {
    run == if it.is_at_edge { left } else { left[max(0, left.size - run.size)..] }
  }))

  is_before = before.any(it => @runs_of(it).any(run => {
    run == if it.is_at_edge { right } else { right[..min(run.size, right.size)] }
  }))

  (is_after or after.is_empty()) and (is_before or before.is_empty())
}

// The word before and after a change, with the sounds that go and come marked.
fn Alphabet.applied(self, change: Change, word: [Text]) -> (Marked, Marked) {
  swaps = @swaps(change.event)
  var before = Marked(), after = Marked()
  loop {
    (done, rest) = (word[..before.size], word[before.size..])
    fitting = swaps.filter(((from, _)) => {
      from == rest[..min(from.size, rest.size)] and @is_between(change, done, rest[from.size..])
    })

    if fitting.max_by(it => it.0.size) is some((from, to)) {
      before += marked(from, true)
      after += marked(to, true)
      if not from.is_empty() { continue }
    }

    if rest.is_empty() { break }
    before += marked(rest[..1], false)
    after += marked(rest[..1], false)
  }

  if after.size > 60 { (marked(word, false), marked(word, false)) } else { (before, after) }
}

fn marked(run: [Text], is_marked: Bool) -> Marked { run.map(it => (it, is_marked)) }
