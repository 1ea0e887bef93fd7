// The arrow in a line of new words, such as "taki > tach reed". The server reads each line, and the
// page has to know whether a list chooses any form.
import unicode

// The word and what follows its arrow, up to any tab, if there's an arrow straight after the word.
pub fn cut_at_arrow(line: Str) -> (Str, Str)? {
  first_cell = unicode.trim(line.cut('\t').0)
  (word, rest) = unicode.split_prefix_where(first_cell, it => it is not ' ' | '=' | '>' | '→')
  from_arrow = unicode.trim(rest)
  (word, unicode.trim(from_arrow.strip_prefix(">") else try from_arrow.strip_prefix("→")))
}

pub fn has_arrow(lines: Str) -> Bool { lines.lines().any(line => cut_at_arrow(line) is not none) }
