// How rules, and the refusals that name them, look in replies.
import error
import json { Json }
import server/http { Response }
import ../clashes { Clash, max_reported }
import ../refusal { Refusal }
import ../rules { Restriction, Rule, Source }
import ../state { Waiver }
import ../terms { Term }
import ../values { Value }

pub data RuleView {
  id: Text,
  source: Source,
  record_type: Text,
  field: Text,
  restriction: Text,
  value: json.Tree,
  allow: json.RawJson? = none,
}

pub RuleView is Json { record_type as "type" }

pub fn rule_view(rule: Rule) -> RuleView {
  RuleView {
    id: rule.id,
    source: rule.source,
    record_type: rule.field.record_type,
    field: rule.field.name,
    restriction: rule.restriction.aspect().name,
    value: value_of(rule.restriction),
  }
}

fn term_view(term: Term) -> RuleView {
  RuleView { ..rule_view(term.rule), allow: term.allow?.to_json() }
}

fn value_of(restriction: Restriction) -> json.Tree {
  match restriction {
    :kind(kind) => :text(kind.name)
    :required => :bool(true)
    :min(bound) | :max(bound) => Value.number(bound).to_json()
    :choices(listed) => :list(listed.map(choice => choice.to_json()))
    :fixed(only) => only.to_json()
  }
}

pub data WaiverView {
  rule: RuleView,
  reason: Text,
  granted_by: Text,
  granted_at: Moment,
  allow: json.RawJson?,
  records: json.RawJson?,
  needed_by: Int?,
}

pub WaiverView is Json

pub fn waiver_view(rule: Rule, waiver: Waiver, needed_by: Int? = none) -> WaiverView {
  Waiver { reason, granted_by, granted_at, scope } = waiver
  WaiverView {
    rule: rule_view(rule),
    reason,
    granted_by,
    granted_at,
    allow: scope.allow?.to_json(),
    records: scope.records.map(ids => json.encode_raw(ids)),
    needed_by,
  }
}

// How a reply lists a waiver that ends, or is carried.
pub data WaiverKey { hotel: Text, rule: Text }

pub data ClashView { hotels: List<Text>, rules: List<RuleView> }
pub ClashView is Json

pub fn clash_views(found: [Clash]) -> List<ClashView> {
  found.first_items(max_reported)
    .map(clash => ClashView { hotels: clash.hotels, rules: clash.rules.map(rule_view) })
}

// Turns a Refusal into a 4xx. Inside a write, that discards whatever `change` had edited.
pub fn or_refusal(change: fn() -> Response fails Refusal | error.Error) -> Response {
  change() catch Refusal(refusal) { respond(refusal) }
}

fn respond(refusal: Refusal) -> Response {
  match refusal {
    :widens(widened) => {
      body = error_body("widens", "A chain or a country can only narrow these rules of the group.")
      http.json(422, body.put("rules", widened.map(rule_view)).finish())
    }
    :field_in_use(stranded) => {
      body = error_body("field_in_use", "These rules rely on the group's field.")
      http.json(409, body.put("rules", stranded.map(rule_view)).finish())
    }
    :clash(found) => {
      body = error_body("clash", "These rules would leave a required field with no possible value.")
        .put("clashes", clash_views(found))
        .put("has_more_clashes", found.size > max_reported)
      http.json(409, body.finish())
    }
    :breaks_rules(broken) => {
      body = error_body("breaks_rules", "The record breaks these rules.")
      http.json(422, body.put("rules", broken.map(term_view)).finish())
    }
    :unknown_fields(names) => {
      body = error_body("unknown_fields", "No source defines these fields for this record type.")
      http.json(422, body.put("fields", names).finish())
    }
  }
}

fn error_body(code: Str, message: Str) -> json.Writer {
  json.object().put("error", code).put("message", message)
}
