// Which of a hotel's records fail today, and which would under another chain.
import error
import json { Json }
import server/http { Request, SignedIn }
import server/verbs { Verbs }
import ../access { Overseer }
import ../clashes
import ../inheritance { Placement }
import ../inspection { Failure, Inspection, Violation }
import ../names { Slug }
import ../state { State, database }
import ../waiving
import ./limits
import ./paging { Paging }
import ./views { ClashView, RuleView, WaiverKey, clash_views, rule_view }

pub fn add_routes(edit router: http.Router<Text>) {
  router.with(limits.hotel_wide, group => {
    group.read("GET /hotels/:hotel_id/failing-records", failing_today)
    group.read("GET /hotels/:hotel_id/rebranding/:chain", preview)
  })
}

data ViolationView { field: Text, rule: Text, allow: json.RawJson? }
data FailureView { record_type: Text, id: Text, fails_today: Bool, violations: List<ViolationView> }
FailureView is Json { record_type as "type" }

fn failure_view(take failure: Failure) -> FailureView {
  Failure { record_type, id, fails_today, violations } = take failure
  var views = List<ViolationView>()
  for violation in take violations {
    Violation { field, rule, allow } = take violation
    views.push(ViolationView { field, rule, allow: allow?.to_json() })
  }

  FailureView { record_type, id, fails_today, violations: views }
}

// Many records tend to break the same rule, so `rules` describes each just once, under its id.
data Failures { items: List<FailureView>, rules: Map<Text, RuleView>, next: Text? }
Failures is Json { writes_null = true }

fn failing_today(
  caller: SignedIn<Text>,
  request: Request,
  hotel_id: Slug,
  wanted: Paging,
) -> Failures {
  database.read(request, state => {
    overseer = access.overseer_for(state, caller, hotel_id)
    failures(state, overseer, overseer.placement, wanted)
  })
}

// Only a clash would stop the rebranding. Failing records wouldn't.
data Preview is Json {
  can_rebrand: Bool,
  clashes: List<ClashView>,
  has_more_clashes: Bool,
  ended_waivers: List<WaiverKey>,
  failing: Failures,
}

fn preview(
  caller: SignedIn<Text>,
  request: Request,
  hotel_id: Slug,
  chain: Slug,
  wanted: Paging,
) -> Preview {
  database.read(request, state => {
    overseer = access.overseer_for(state, caller, hotel_id)
    if not state.lists(:chains, chain) { fail error.not_found() }

    rebranded = Placement { ..overseer.placement, chain }
    found = clashes.in_hotel(state, hotel_id, rebranded)
    ended = waiving.ended_by_move(state, hotel_id, overseer.placement, rebranded)
    Preview {
      can_rebrand: found.is_empty(),
      clashes: clash_views(found),
      has_more_clashes: found.size > clashes.max_reported,
      ended_waivers: ended.map(rule => WaiverKey { hotel: hotel_id, rule }),
      failing: failures(state, overseer, rebranded, wanted),
    }
  })
}

// Returns a page of the records that fail if the hotel has this placement.
fn failures(state: State, overseer: Overseer, placement: Placement, wanted: Paging) -> Failures {
  inspector = Inspection.new(state, overseer.hotel_id, overseer.placement, placement)
  rows = state.records_of(overseer)
  page = rows.page(wanted.from, wanted.limit, ((_, record_type, id), stored) => {
    failure_view(try inspector.failure(record_type, id, overseer.open(stored)))
  })

  cited =
    Set.of(page.items.flat_map(failure => failure.violations.map(violation => violation.rule)))
  described = Map.of(state.standards.get_all(cited.keys()), ((id, rule)) => (id, rule_view(rule)))
  Failures { items: page.items, rules: described, next: page.next }
}
