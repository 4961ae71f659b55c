// A waiver lets one hotel off one rule, wholly or in part.
import error
import json
import server/http { Request, Response, SignedIn }
import server/verbs { Verbs }
import ../access
import ../clashes
import ../grants { Grant }
import ../names { Slug }
import ../needs
import ../refusal { refuse_any }
import ../rules { Rule }
import ../scopes { Scope }
import ../state { State, database }
import ../waiving
import ./limits
import ./paging { PageView, Paging, page_view }
import ./views { WaiverView, or_refusal, waiver_view }

pub fn add_routes(edit router: http.Router<Text>) {
  router.with(limits.hotel_wide, group => group.read("GET /hotels/:hotel_id/waivers", list))
  router.write("PUT /hotels/:hotel_id/waivers/:rule_id", grant)
  router.write("DELETE /hotels/:hotel_id/waivers/:rule_id", revoke)
}

fn list(
  caller: SignedIn<Text>,
  request: Request,
  hotel_id: Slug,
  wanted: Paging,
) -> PageView<WaiverView> {
  database.read(request, state => {
    access.check_appointed(state, caller)
    if not state.hotels.has(hotel_id) { fail error.not_found() }

    // A page ends early by the size of its views, so they have to be made before it's known which
    // waivers to count. The store may also ask for one that it then leaves for the next page.
    var viewed = List<(Rule, Scope)>()
    granted = state.waivers.all().under(hotel_id)
    var page = page_view(granted.page(wanted.from, wanted.limit, ((_, rule_id), waiver) => {
      rule = state.waived_rule(rule_id)
      viewed.push((rule, waiver.scope))
      waiver_view(rule, waiver)
    }))

    if counts_for(state, caller, hotel_id, viewed[..page.items.size]) is some(counts) {
      for at, count in counts { page.items[at].needed_by = count }
    }

    page
  })
}

// A count tells of the hotel's records, so this returns none to a caller who may not read those.
fn counts_for(
  state: State,
  caller: SignedIn<Text>,
  hotel_id: Slug,
  waivers: [(Rule, Scope)],
) -> List<Int>? {
  needs.counts(state, try access.overseer_if_allowed(state, caller, hotel_id), waivers)
}

fn grant(
  caller: SignedIn<Text>,
  request: Request,
  hotel_id: Slug,
  rule_id: Str,
  asked: Grant,
) -> Response {
  response = database.write(request, caller, (state, tx) => or_refusal(() => {
    rule = access.governed_rule(state, tx, rule_id)
    if not state.hotels.has(hotel_id) { fail error.not_found() }
    is_new = not state.waivers.has((hotel_id, rule_id))
    waiver = waiving.grant(edit state, tx, hotel_id, rule, asked)
    refuse_any(clashes.on_field_in(state, hotel_id, rule.field))
    needed_by = counts_for(state, caller, hotel_id, [(rule, waiver.scope)])?.first()
    http.json_of(if is_new { 201 } else { 200 }, waiver_view(rule, waiver, needed_by))
  }))

  // A repeat gets the stored reply, though the hotel may since have left its sender's chain or
  // country.
  if response.is_repeat and access.overseer_if_allowed(database.state(), caller, hotel_id) is none {
    without_count(response)
  } else {
    response
  }
}

fn without_count(take repeated: Response) -> Response {
  stored = repeated.bytes()?.utf8() else panic("a grant's reply is text")
  var body = json.Tree.read_json(stored) else panic("a grant's reply is JSON")
  if body.remove("needed_by") is none { return repeated }
  http.json(repeated.status, body.json()).as_repeat()
}

fn revoke(caller: SignedIn<Text>, request: Request, hotel_id: Slug, rule_id: Str) -> Response {
  database.write(request, caller, (state, tx) => or_refusal(() => {
    rule = access.governed_rule(state, tx, rule_id)
    waiving.revoke(edit state, hotel_id, rule.id)
    http.empty(204)
  }))
}
