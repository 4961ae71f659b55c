// A hotel's rooms, amenities and other records.
import error
import json { Json }
import server/http { Request, Response, SignedIn }
import server/verbs { Verbs }
import ../access
import ../compliance { Record }
import ../names { Slug }
import ../refusal { Refusal }
import ../rules { Field }
import ../state { database }
import ../values { Value }
import ./ids { own_id }
import ./limits
import ./paging { PageView, Paging, page_view }
import ./views { or_refusal }

pub fn add_routes(edit router: http.Router<Text>) {
  router.read("GET /hotels/:hotel_id/records/:record_type", list)
  router.read("GET /hotels/:hotel_id/records/:record_type/:id", show)
  router.write("DELETE /hotels/:hotel_id/records/:record_type/:id", delete)

  // A refusal may name every rule, each with its list and its allowance.
  router.with(limits.hotel_wide, group => {
    group.write("PUT /hotels/:hotel_id/records/:record_type/:id", save)
  })
}

data RecordView is Json { id: Text, values: Map<Text, json.Tree> }

fn record_view(id: Str, record: Record) -> RecordView {
  var shown = Map<Text, json.Tree>()
  for name, value in record.values { shown[name] = value.to_json() }
  RecordView { id, values: shown }
}

fn list(
  caller: SignedIn<Text>,
  request: Request,
  hotel_id: Slug,
  record_type: Slug,
  wanted: Paging,
) -> PageView<RecordView> {
  database.read(request, state => {
    overseer = access.overseer_for(state, caller, hotel_id)
    if not state.lists(:types, record_type) { fail error.not_found() }
    rows = state.records_of(overseer).under((hotel_id, record_type))
    page_view(
      rows.page(
        wanted.from,
        wanted.limit,
        ((_, _, id), stored) => record_view(id, overseer.open(stored)),
      )
    )
  })
}

fn show(
  caller: SignedIn<Text>,
  request: Request,
  hotel_id: Slug,
  record_type: Slug,
  id: Slug,
) -> RecordView {
  database.read(request, state => {
    overseer = access.overseer_for(state, caller, hotel_id)
    stored = error.found(state.record(overseer, record_type, id))
    record_view(id, overseer.open(stored))
  })
}

data RecordForm is Json { values: Map<Slug, Value> }

fn save(
  caller: SignedIn<Text>,
  request: Request,
  hotel_id: Slug,
  record_type: Slug,
  id: Str,
  form: RecordForm,
) -> Response {
  record_id = own_id(id)
  record = Record { values: form.values }
  database.write(request, caller, (state, tx) => or_refusal(() => {
    keeper = access.keeper_for(state, tx, hotel_id)
    if not state.lists(:types, record_type) { fail error.not_found() }

    // Another chain's fields are let in, so that a hotel can fill them in before it's rebranded.
    unknown = record.values.keys().filter(name => not state.has_field(Field { record_type, name }))
    if not unknown.is_empty() { fail Refusal.unknown_fields(unknown) }

    binding = state.binding_rules(hotel_id, keeper.placement, record_type)
    broken = record.broken_terms(record_id, binding, state.waived_among(hotel_id, binding))
    if not broken.is_empty() { fail Refusal.breaks_rules(broken) }

    is_new = state.put_record(keeper, record_type, record_id, record)
    http.json_of(if is_new { 201 } else { 200 }, record_view(record_id, record))
  }))
}

fn delete(
  caller: SignedIn<Text>,
  request: Request,
  hotel_id: Slug,
  record_type: Slug,
  id: Slug,
) -> Response {
  database.write(request, caller, (state, tx) => {
    keeper = access.keeper_for(state, tx, hotel_id)
    if not state.remove_record(keeper, record_type, id) { fail error.not_found() }
    http.empty(204)
  })
}
