// Changing what a source demands of a field. These may fail after an edit, so call them inside a
// change, which then saves nothing.
part proofs/amending

import error
import server/saved_state { Tx }
import ./clashes { Clash, cannot_comply }
import ./combination { clashing_terms }
import ./compliance { Record }
import ./demands { Demands, Exemption }
import ./inheritance { Placement }
import ./loosening { is_looser, loosens, only_loosens }
import ./refusal { Refusal, refuse_any }
import ./rules { Field, Restriction, Rule, Source, declared_kind }
import ./state { State }
import ./terms { as_set }
import ./waiving

// The rules that the source now has on the field, and what became of the others that it had.
pub data Amendment { rules: List<Rule>, removed: List<RemovedRule> }

// The hotels in `let_off` had waivers of it. Those were carried to the looser rule whose id is
// `carried_to`, or else they ended.
pub data RemovedRule { id: Text, let_off: List<Text>, carried_to: Text? }

pub fn set_demands(
  edit state: State,
  edit tx: Tx,
  source: Source,
  field: Field,
  demands: Demands,
) -> Amendment {
  inherited: List<Rule> = if source is :group { [] } else { state.own_rules(:group, field) }
  kind = (demands.kind else declared_kind(inherited))
    else fail error.new(422, "This adds a field, so it needs a kind.", code: "kind_needed")
  if not demands.suit(kind) {
    fail error.new(
      422,
      "A bound or a value doesn't suit a field of kind {kind}.",
      code: "wrong_kind",
    )
  }

  current = state.own_rules(source, field)
  widened = demands.widened(inherited, current)
  if not widened.is_empty() { fail Refusal.widens(widened) }

  wanted = demands.restrictions()
  removed = replace_rules(edit state, edit tx, source, field, wanted)
  own = state.own_rules(source, field)
  prove if (old state).keeps_rules_under_their_ids() {
    every rule in own { state.standards.row(rule.id)?.source == source }
  }

  grant_exemptions(edit state, tx, own, demands.waivers)
  refuse_any(clashes.on_field(state, field))

  // A contradiction that every future hotel of this source would inherit is refused now too. If the
  // rules are only loosened, it was the group that made it, and the source may mend it in steps.
  if not only_loosens(wanted, current) and clashing_terms(as_set(inherited + own)) is some(named) {
    fail Refusal.clash([Clash { rules: named.map(term => term.rule), hotels: [] }])
  }

  Amendment { rules: own, removed }
}

fn grant_exemptions(edit state: State, tx: Tx, own: [Rule], exemptions: [Exemption]) {
  claim state.waivers.has_same_origin(old state.waivers)

  // No other rule is waived.
  claim every hotel_id: Text, id: Text {
    identical(state.waivers.row((hotel_id, id)), (old state.waivers).row((hotel_id, id)))
      or any rule in own { rule.id == id }
  }

  for exemption in exemptions { exempt(edit state, tx, own, exemption) }
}

fn exempt(edit state: State, tx: Tx, own: [Rule], exemption: Exemption) {
  rule = own.first_where(rule => rule.restriction.aspect() == exemption.restriction)
    else fail error.new(
      422,
      "There's no {exemption.restriction} here to waive.",
      code: "unknown_rule",
    )
  if not state.hotels.has(exemption.hotel) {
    fail error.new(422, "A waiver is for a hotel that doesn't exist.", code: "unknown_hotel")
  }

  _ = waiving.grant(edit state, tx, exemption.hotel, rule, exemption.grant.value)
}

pub fn withdraw_demands(edit state: State, edit tx: Tx, source: Source, field: Field) {
  if state.own_rules(source, field).is_empty() { fail error.not_found() }
  if source is :group {
    stranded = state.rules_on(field)
      .filter(rule => declared_kind(state.own_rules(rule.source, field)) is none)
    if not stranded.is_empty() { fail Refusal.field_in_use(stranded) }
  }

  _ = replace_rules(edit state, edit tx, source, field, [])
}

// A restriction that hasn't changed keeps its rule, and so its id. A looser one gets a new rule,
// with the old one's waivers.
fn replace_rules(
  edit state: State,
  edit tx: Tx,
  source: Source,
  field: Field,
  wanted: [Restriction],
) -> List<RemovedRule> {
  claim if (old state).keeps_rules_under_their_ids() { state.keeps_rules_under_their_ids() }

  // No other source's rules change, and nor do their waivers.
  claim if (old state).keeps_rules_under_their_ids() {
    every id: Text {
      identical(state.standards.row(id), (old state.standards).row(id))
        or (is_own(state.standards.row(id), source)
          and is_own((old state.standards).row(id), source))
    }
  }

  claim if (old state).keeps_rules_under_their_ids() {
    every hotel_id: Text, id: Text {
      identical(state.waivers.row((hotel_id, id)), (old state.waivers).row((hotel_id, id)))
        or (old state.standards).row(id)?.source == source
        or state.standards.row(id)?.source == source
    }
  }

  // A waiver is kept, ends with its rule, or passes as it was granted to a looser replacement.
  claim if (old state).keeps_rules_under_their_ids() {
    every hotel_id: Text, id: Text {
      identical(state.waivers.row((hotel_id, id)), (old state.waivers).row((hotel_id, id)))
        or (state.waivers.row((hotel_id, id)) is none and state.standards.row(id) is none)
        or is_carried(old state, state, hotel_id, id)
    }
  }

  // No hotel is worse off for rules that are only loosened.
  claim if (old state).keeps_rules_under_their_ids()
      and tightens_nothing(old state, source, field, wanted) {
    is_no_stricter(old state, state)
  }

  current = state.own_rules(source, field)
  var carried_to = Map<Text, Text>()
  for restriction in wanted {
    invariant if (old state).keeps_rules_under_their_ids() { only_adds(old state, state) }
    invariant if (old state).keeps_rules_under_their_ids()
        and tightens_nothing(old state, source, field, wanted) {
      is_no_stricter(old state, state)
    }

    if current.any(rule => rule.restriction == restriction) { continue }
    spec earlier = state
    id = tx.new_id()
    state.standards.insert(id, Rule { id, source, field, restriction })
    if current.first_where(rule => loosens(restriction, rule.restriction)) is some(former) {
      waiving.carry(edit state, former.id, id)
      prove if (old state).keeps_rules_under_their_ids() and is_no_stricter(old state, earlier) {
        is_no_stricter(old state, state)
      } by {
        carrying_is_no_stricter(
          old state,
          earlier,
          state,
          Rule { id, source, field, restriction },
          former,
        )
      }

      carried_to[former.id] = id
    }
  }

  spec added = state
  var removed = List<RemovedRule>()
  for rule in current {
    invariant if (old state).keeps_rules_under_their_ids() { only_removes(old state, added, state) }

    if wanted.has(rule.restriction) { continue }
    let_off = state.remove_rule(rule.id)
    removed.push(RemovedRule { id: rule.id, let_off, carried_to: carried_to.get(rule.id) })
  }

  removed
}

spec fn is_own(row: Rule?, source: Source) -> Bool {
  if row is some(rule) { rule.source == source }
}
