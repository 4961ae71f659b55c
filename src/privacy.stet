// The only ways for a route to reach records. Each takes a permission for one hotel, and reaches
// just that hotel's, so no reply can count or search another's.
part of state

pub fn State.records_of(
  self,
  overseer: Overseer,
) -> store.Iter<(Text, Text, Text), Private<Record>> {
  claim every key: (Text, Text, Text) {
    identical(
      result.rows_left().get(key),
      if key.0 == overseer.hotel_id { @records.row(key) } else { none },
    )
  }

  @records.all().under(overseer.hotel_id)
}

pub fn State.record(self, overseer: Overseer, record_type: Str, id: Str) -> Private<Record>? {
  @records.get((overseer.hotel_id, record_type, id))
}

// Returns whether the record is new.
pub fn State.put_record(
  edit self,
  keeper: Keeper,
  record_type: Str,
  id: Str,
  record: Record,
) -> Bool {
  claim result == ((old @records).row((keeper.hotel_id, record_type, id)) is none)

  is_new = not @records.has((keeper.hotel_id, record_type, id))
  @records.put((keeper.hotel_id, record_type, id), Private(keeper.hotel_id, record))
  is_new
}

// Returns false if there's no such record.
pub fn State.remove_record(edit self, keeper: Keeper, record_type: Str, id: Str) -> Bool {
  claim result == ((old @records).row((keeper.hotel_id, record_type, id)) is not none)

  if not @records.has((keeper.hotel_id, record_type, id)) { return false }
  @records.remove((keeper.hotel_id, record_type, id))
  true
}

type Lookup = answered(Private<Record>?) | refused(error.Error)

fn State.look_up(
  self,
  caller: http.SignedIn<Text>,
  hotel_id: Slug,
  record_type: Str,
  id: Str,
) -> Lookup {
  overseer = access.overseer_for(self, caller, hotel_id) catch refusal { return :refused(refusal) }
  :answered(@record(overseer, record_type, id))
}

// Adding, changing or removing a record makes no difference to someone who doesn't oversee its
// hotel, whichever record they ask for. Even their refusal is the same. Nothing calls this.
pub fn hidden_record_changes_nothing(
  edit state: State,
  caller: http.SignedIn<Text>,
  asked: (Slug, Text, Text),
  hidden: (Slug, Text, Text),
  other: Private<Record>?,
) -> ProofOnly<Bool> fails nothing {
  claim result

  spec is_outsider = not access.oversees(state, caller, hidden.0)
  before = state.look_up(caller, asked.0, asked.1, asked.2)
  key = (Text(hidden.0), hidden.1, hidden.2)
  if other is some(row) { state.records.put(key, row) } else { state.records.remove(key) }
  after = state.look_up(caller, asked.0, asked.1, asked.2)
  proof_only(if is_outsider { identical(before, after) })
}
