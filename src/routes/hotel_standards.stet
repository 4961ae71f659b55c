// A record type as one hotel inherits it.
import error
import json { Json }
import server/http { Request, SignedIn }
import server/verbs { Verbs }
import ../access
import ../combination
import ../inheritance { in_force }
import ../names { Slug }
import ../state { database }
import ../terms { Term, is_required }
import ../values { Kind, Value, list_json }
import ./limits
import ./views { RuleView, WaiverView, rule_view, waiver_view }

pub fn add_routes(edit router: http.Router<Text>) {
  router.with(limits.whole_standard, group => {
    group.read("GET /hotels/:hotel_id/standards/:record_type", show)
  })
}

data StandardView is Json { fields: Map<Text, FieldView> }

data FieldView {
  kind: Kind?,
  required: Bool,
  min: json.Tree?,
  max: json.Tree?,
  choices: json.RawJson?,
  has_possible_value: Bool,
  rules: List<RuleView>,
  waivers: List<WaiverView>,
}

// With no id, the standard is for a record that no waiver names.
data Subject { record: Slug? }
Subject is http.Query { null_is_none = false }

fn show(
  caller: SignedIn<Text>,
  request: Request,
  hotel_id: Slug,
  record_type: Slug,
  subject: Subject,
) -> StandardView {
  database.read(request, state => {
    access.check_appointed(state, caller)
    placement = error.found(state.hotels.get(hotel_id)).placement
    if not state.lists(:types, record_type) { fail error.not_found() }

    inherited = state.inherited_rules(placement, record_type)
    var fields = Map<Text, FieldView>()
    for name, on_field in inherited.group_by(rule => rule.field.name) {
      waivers =
        on_field.filter_map(rule => waiver_view(rule, try state.waivers.get((hotel_id, rule.id))))
      waived = state.waived_among(hotel_id, on_field)
      fields[name] = field_view(in_force(on_field, placement, waived, subject.record), waivers)
    }

    StandardView { fields }
  })
}

fn field_view(binding: [Term], take waivers: List<WaiverView>) -> FieldView {
  FieldView {
    kind: combination.kind(binding),
    required: is_required(binding),
    min: combination.minimum(binding).map(bound => Value.number(bound).to_json()),
    max: combination.maximum(binding).map(bound => Value.number(bound).to_json()),
    choices: combination.choices(binding).map(listed => list_json(listed)),
    has_possible_value: combination.has_possible_value(binding),
    rules: binding.map(term => rule_view(term.rule)),
    waivers,
  }
}
