// The refusals that name rules. The others are plain `error.Error`s.
import ./clashes { Clash }
import ./rules { Rule }

pub type Refusal =
  | widens(List<Rule>)        // These are the group's rules that would be loosened.
  | field_in_use(List<Rule>)  // These rely on the field that the group would remove.
  | clash(List<Clash>)

pub fn refuse_any(found: [Clash]) {
  if not found.is_empty() { fail Refusal.clash(copy found) }
}
