// The refusals that name rules or fields. The others are plain `error.Error`s.
import ./clashes { Clash }
import ./names { Slug }
import ./rules { Rule }
import ./terms { Term }

pub type Refusal =
  | widens(List<Rule>)        // These are the group's rules that would be widened.
  | field_in_use(List<Rule>)  // These rely on the field that the group would remove.
  | clash(List<Clash>)
  | breaks_rules(List<Term>)
  | unknown_fields(List<Slug>)

pub fn refuse_any(found: [Clash]) {
  if not found.is_empty() { fail Refusal.clash(copy found) }
}
