// The rules that the group, each chain and each country set.
import error
import json { Json }
import server/http { Request, Response, SignedIn }
import server/verbs { Verbs }
import ../access
import ../amending
import ../demands { Demands }
import ../names { Slug }
import ../rules { Field, Source }
import ../state { database }
import ./limits
import ./paging { PageView, Paging, page_view }
import ./views { RuleView, or_refusal, rule_view }

pub fn add_routes(edit router: http.Router<Text>) {
  router.read("GET /standards/:source/:record_type", list)
  router.with(limits.sweeping, group => {
    group.write("PUT /standards/:source/:record_type/:name", set)
    group.write("DELETE /standards/:source/:record_type/:name", withdraw)
  })
}

fn list(
  caller: SignedIn<Text>,
  request: Request,
  source: Source,
  record_type: Slug,
  wanted: Paging,
) -> PageView<RuleView> {
  database.read(request, state => {
    access.check_appointed(state, caller)
    if not state.has_source(source) or not state.lists(:types, record_type) {
      fail error.not_found()
    }

    own = state.standards.all_by(it => it.place).under(("{source}", record_type))
    page_view(own.page(wanted.from, wanted.limit, (_, rule) => rule_view(rule)))
  })
}

data EndedWaiver { hotel: Text, rule: Text }
data Amended is Json { rules: List<RuleView>, ended_waivers: List<EndedWaiver> }

fn set(
  caller: SignedIn<Text>,
  request: Request,
  source: Source,
  record_type: Slug,
  name: Slug,
  demands: Demands,
) -> Response {
  field = Field { record_type, name }
  database.write(request, caller, (state, tx) => or_refusal(() => {
    access.check_governs(state, tx, source)
    if not state.has_source(source) or not state.lists(:types, record_type) {
      fail error.not_found()
    }

    waived = state.own_rules(source, field).flat_map(rule => {
      state.hotels_let_off(rule.id).map(hotel => EndedWaiver { hotel, rule: rule.id })
    })

    amending.set_demands(edit state, edit tx, source, field, demands)
    ended_waivers = waived.filter(waiver => not state.standards.has(waiver.rule))
    http.json_of(200, Amended {
      rules: state.own_rules(source, field).map(rule_view),
      ended_waivers,
    })
  }))
}

fn withdraw(
  caller: SignedIn<Text>,
  request: Request,
  source: Source,
  record_type: Slug,
  name: Slug,
) -> Response {
  database.write(request, caller, (state, tx) => or_refusal(() => {
    access.check_governs(state, tx, source)
    amending.withdraw_demands(edit state, edit tx, source, Field { record_type, name })
    http.empty(204)
  }))
}
