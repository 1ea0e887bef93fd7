// A language's old words, as they're saved.
import ./letters { is_spelled }

// `suggested_by` is a collaborator's id.
pub data Word { spelling: Spelling, meaning: Meaning = "", suggested_by: Text? = none }

// An old word. Capitals are kept for the names of classes, so a word has none.
pub type Spelling = Text where 1 <= it.char_count() <= 24 and is_spelled(it)

pub type Meaning = Text where it.char_count() <= 60, "Keep the meaning to 60 characters."
