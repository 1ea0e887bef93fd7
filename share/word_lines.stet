// The arrow in a line of new words, such as "taki > tach reed". The server reads each line, and the
// page has to know whether a list chooses any form.
import unicode { is_default_ignorable, split_prefix_where, split_suffix_where }

// The word and what follows its arrow, up to any tab, if there's an arrow straight after the word.
// Unseen characters are passed over and not dropped from the line, since a meaning keeps its own.
pub fn cut_at_arrow(line: Str) -> (Str, Str)? {
  (before, from_head) = split_prefix_where(line.cut('\t').0, it => it is not '>' | '→' | '⇒' | '›')
  head = try from_head.chars.first()
  word = unicode.trim_where(if head == '>' { without_shaft(before) } else { before }, is_gap)
  if word.has(' ') or word.has('=') { return none }
  (word, unicode.trim(split_prefix_where(from_head["{head}".size..], is_gap).1))
}

// One =, or any number of hyphens, just before a > is part of the arrow.
fn without_shaft(before: Str) -> Str {
  split_suffix_where(before, is_default_ignorable).0.strip_suffix("=")
    else split_suffix_where(before, it => it == '-' or is_default_ignorable(it)).0
}

fn is_gap(symbol: Char) -> Bool { symbol.is_space() or is_default_ignorable(symbol) }

pub fn has_arrow(lines: Str) -> Bool { lines.lines().any(line => cut_at_arrow(line) is not none) }
