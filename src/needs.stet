// Counts the saved records that still need each of a hotel's waivers.
import server/private_rows { Private }
import ./access { Overseer }
import ./compliance { Record }
import ./rules { Rule }
import ./scopes { Scope }
import ./state { State }

spec fn is_needed(rule: Rule, scope: Scope, record_type: Str, id: Str, record: Record) -> Bool {
  rule.field.record_type == record_type
    and record.breaks(id, rule, none)
    and not record.breaks(id, rule, scope)
}

// By hotel, record type and id.
type Key = (Text, Text, Text)
type Rows = SpecMap<Key, Private<Record>>

// Returns the rows whose records need the waiver.
spec fn needing(rows: Rows, overseer: Overseer, rule: Rule, scope: Scope) -> Rows {
  opaque

  rows.filter((key, stored) => {
    overseer.sees(stored) is some(record) and is_needed(rule, scope, key.1, key.2, record)
  })
}

// Returns a count for each of `waivers`, whether or not its rule binds the hotel. A hotel may have
// 50 MB of records, so they're walked just once, and none is copied.
pub fn counts(state: State, overseer: Overseer, waivers: [(Rule, Scope)]) -> List<Int> {
  spec saved = state.records_of(overseer).rows_left()
  claim result.size == waivers.size
  claim every at, (rule, scope) in waivers {
    result[at] == needing(saved, overseer, rule, scope).size()
  }

  var totals = List.filled(waivers.size, 0)
  if waivers.is_empty() { return totals }

  spec var left = saved
  for row in state.records_of(overseer) {
    invariant every key: Key { identical(left.get(key), _rest.rows_left().get(key)) }
    invariant totals.size == waivers.size
    invariant every at, (rule, scope) in waivers {
      totals[at] + needing(left, overseer, rule, scope).size()
        == needing(saved, overseer, rule, scope).size()
    }

    (_, record_type, id) = row.key()
    row.read(stored => tally(edit totals, waivers, record_type, id, overseer.open(stored)))
    proof counts_a_row_once(left, row.key(), overseer, waivers)
    spec left = left.without(row.key())
  }

  totals
}

fn tally(edit totals: [Int], waivers: [(Rule, Scope)], record_type: Str, id: Str, record: Record) {
  require totals.size == waivers.size
  claim every at, (rule, scope) in waivers {
    totals[at] == (old totals)[at] + Int(is_needed(rule, scope, record_type, id, record))
  }

  for at, (rule, scope) in waivers {
    if rule.field.record_type == record_type and record.needs(id, rule, scope) { totals[at] += 1 }
  }
}

proof fn counts_a_row_once(rows: Rows, key: Key, overseer: Overseer, waivers: [(Rule, Scope)]) {
  claim every (rule, scope) in waivers {
    needing(rows, overseer, rule, scope).size()
      == needing(rows.without(key), overseer, rule, scope).size() + Int(
        rows.get(key) is some(stored)
          and overseer.sees(stored) is some(record)
          and is_needed(rule, scope, key.1, key.2, record)
      )
  } by {
    have_same_size(
      needing(rows, overseer, rule, scope).without(key),
      needing(rows.without(key), overseer, rule, scope),
    )
  }
}

proof fn have_same_size(some_rows: Rows, others: Rows) {
  require every key: Key { some_rows.has(key) == others.has(key) }
  claim some_rows.size() == others.size()
  decreases some_rows.size()

  if some_rows.keys().first() is some(key) {
    have_same_size(some_rows.without(key), others.without(key))
  }
}
