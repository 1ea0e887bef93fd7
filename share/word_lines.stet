// How a line of Add words is read. The server reads each line, and the page has to know whether a
// list chooses any form.
import calls
import unicode { is_default_ignorable, split_prefix_where, split_suffix_where }
import ./apostrophes { Apostrophes }
import ./typed_text { read_form, read_word }
import ./vocabulary { Word }

pub data Line { word: Word, form: Text? = none }

// Reads "kita stone" or "kita = stone", or two cells that were pasted from a spreadsheet. In each,
// the word may have an arrow and its modern form after it, as in "taki > tach reed".
pub fn read_line(line: Str, apostrophes: Apostrophes) -> Line {
  (first_cell, second_cell) = cut_at_tab(line)
  if cut_at_arrow(first_cell) is some((spelling, after_arrow)) {
    return read_with_form(spelling, after_arrow, second_cell, apostrophes)
  }

  if second_cell is some(cell) {
    return Line { word: read_word(first_cell, cell, apostrophes) }
  }

  (spelling, meaning) = cut_at_meaning(first_cell)
  Line { word: read_word(spelling, meaning else "", apostrophes) }
}

// Whether `read_line` would look for a form in any of these lines.
pub fn has_arrow(lines: Str) -> Bool {
  lines.lines().any(line => cut_at_arrow(cut_at_tab(line).0) is not none)
}

// A line with several faults is refused for the first that's tested here.
fn read_with_form(
  spelling: Str,
  after_arrow: Str,
  second_cell: Str?,
  apostrophes: Apostrophes,
) -> Line {
  if spelling.is_empty() { fail calls.invalid("Put the old word before the arrow.") }
  if is_chain(after_arrow) {
    fail calls.invalid("Give only the old word and its modern form, with one arrow.")
  }

  (typed_form, meaning) = cut_at_meaning(after_arrow)
  word = read_word(spelling, second_cell else meaning else "", apostrophes)

  // The second cell is the meaning, so one that's in the first would be lost.
  if second_cell is not none and meaning is not none {
    fail calls.invalid("Put only the word, the arrow and the form before the tab.")
  }

  form = read_form(typed_form, apostrophes)
    else fail calls.invalid("Put the modern form after the arrow.")
  Line { word, form }
}

// Whether the form has an arrow of its own, as in "kena > kina > china". Reading that as a meaning
// would accept kina, where she meant china. A form ends where a word does, so it's cut as one is.
fn is_chain(after_arrow: Str) -> Bool { cut_at_arrow(after_arrow) is not none }

// A row that's pasted from a spreadsheet has a tab between its cells.
fn cut_at_tab(line: Str) -> (Str, Str?) { line.cut('\t') }

// The word or form that this begins with, and its meaning if a space or = follows.
fn cut_at_meaning(text: Str) -> (Str, Str?) {
  (first, rest) = split_prefix_where(unicode.trim(text), it => it is not ' ' | '=')
  if rest.is_empty() { (first, none) } else { (first, rest.trim().strip_prefix("=") else rest) }
}

// The word or form that this begins with, and what's after the arrow, if one comes straight after.
// Unseen characters are passed over and not dropped from the line, since a meaning keeps its own.
fn cut_at_arrow(text: Str) -> (Str, Str)? {
  (before, from_head) = split_prefix_where(text, it => it is not '>' | '→' | '⇒' | '›')
  head = try from_head.chars.first()
  first = unicode.trim_where(if head == '>' { without_shaft(before) } else { before }, is_gap)
  if first.has(' ') or first.has('=') { return none }
  (first, unicode.trim(split_prefix_where(from_head["{head}".size..], is_gap).1))
}

// One =, or any number of hyphens, just before a > is part of the arrow.
fn without_shaft(before: Str) -> Str {
  split_suffix_where(before, is_default_ignorable).0.strip_suffix("=")
    else split_suffix_where(before, it => it == '-' or is_default_ignorable(it)).0
}

fn is_gap(symbol: Char) -> Bool { symbol.is_space() or is_default_ignorable(symbol) }
