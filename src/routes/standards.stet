// The rules that the group, each chain and each country set.
import error
import json { Json }
import server/http { Request, Response, SignedIn }
import server/verbs { Verbs }
import ../access
import ../amending { Amendment }
import ../demands { Demands }
import ../names { Slug }
import ../rules { Field, Source }
import ../state { database }
import ./ids { own_id }
import ./limits
import ./paging { PageView, Paging, page_view }
import ./views { RuleView, WaiverKey, or_refusal, rule_view }

pub fn add_routes(edit router: http.Router<Text>) {
  router.read("GET /standards/:source/:record_type", list)
  router.with(limits.sweeping, group => {
    group.write("PUT /standards/:source/:record_type/:name", set)
    group.write("DELETE /standards/:source/:record_type/:name", withdraw)
  })
}

fn list(
  caller: SignedIn<Text>,
  request: Request,
  source: Source,
  record_type: Slug,
  wanted: Paging,
) -> PageView<RuleView> {
  database.read(request, state => {
    access.check_appointed(state, caller)
    if not state.has_source(source) or not state.lists(:types, record_type) {
      fail error.not_found()
    }

    own = state.standards.all_by(it => it.place).under(("{source}", record_type))
    page_view(own.page(wanted.from, wanted.limit, (_, rule) => rule_view(rule)))
  })
}

data Amended is Json {
  rules: List<RuleView>,
  ended_waivers: List<WaiverKey>,
  carried_waivers: List<WaiverKey>,
}

fn amended(amendment: Amendment) -> Amended {
  var reply = Amended {
    rules: amendment.rules.map(rule_view),
    ended_waivers: [],
    carried_waivers: [],
  }

  for removed in amendment.removed {
    match removed.carried_to {
      some(rule) => reply.carried_waivers += removed.let_off.map(hotel => WaiverKey { hotel, rule })
      none =>
        reply.ended_waivers += removed.let_off.map(hotel => WaiverKey { hotel, rule: removed.id })
    }
  }

  reply
}

fn set(
  caller: SignedIn<Text>,
  request: Request,
  source: Source,
  record_type: Slug,
  name: Str,
  demands: Demands,
) -> Response {
  field = Field { record_type, name: own_id(name) }
  database.write(request, caller, (state, tx) => or_refusal(() => {
    access.check_governs(state, tx, source)
    if not state.has_source(source) or not state.lists(:types, record_type) {
      fail error.not_found()
    }

    http.json_of(200, amended(amending.set_demands(edit state, edit tx, source, field, demands)))
  }))
}

fn withdraw(
  caller: SignedIn<Text>,
  request: Request,
  source: Source,
  record_type: Slug,
  name: Slug,
) -> Response {
  database.write(request, caller, (state, tx) => or_refusal(() => {
    access.check_governs(state, tx, source)
    amending.withdraw_demands(edit state, edit tx, source, Field { record_type, name })
    http.empty(204)
  }))
}
