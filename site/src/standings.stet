// Where each word stands.
import ../../share/sounds { shown_form }
import ../../share/verdicts { Verdict }
import ../../src/progress { Entry }

pub table Standing | label: Str  | tone: Literal {
  open             | "Open"      | "primary"
  predicted        | "Predicted" | ""
  accepted         | "Accepted"  | "success"
  irregular        | "Irregular" | "hue-4"
  set_aside        | "Set aside" | "warning"
}

pub table standing_after(verdict: Verdict) -> Standing {
  :accepted(_)  => :accepted
  :irregular(_) => :irregular
  :set_aside(_) => :set_aside
}

pub fn standing_of(entry: Entry) -> Standing {
  if entry.verdict is some(verdict) { return standing_after(verdict) }
  if entry.forms.size > 1 { :open } else { :predicted }
}

// The form that the author gave, or else those that the remaining orders give.
pub fn modern_forms(entry: Entry) -> List<Text> {
  match entry.verdict {
    some(:accepted(form)) | some(:irregular(some(form))) => [shown_form(form)]
    else => entry.forms.map(form => shown_form(form))
  }
}

pub fn explanation(entry: Entry) -> Text {
  match entry.verdict {
    some(:accepted(form)) =>
      "The author chose {shown_form(form)}, and every remaining order gives it."
    some(:irregular(some(form))) => "It became {form}, whatever the sound changes would make of it."
    some(:irregular(none)) => "It doesn't follow the sound changes, so it rules out no order."
    some(:set_aside(form)) => "It was {shown_form(form)} before the sound changes were edited."
    none if entry.forms.size > 1 =>
      "The remaining orders give it {entry.forms.size} different forms."
    none => "Every remaining order gives {modern_forms(entry).join("")}."
  }
}

pub view StandingBadge(standing: Standing) {
  <span class="badge {standing.tone}">{standing.label}</span>
}
