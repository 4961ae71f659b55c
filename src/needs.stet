// Counts the saved records that still need each of a hotel's waivers.
import ./access { Overseer }
import ./compliance { Record }
import ./rules { Rule }
import ./scopes { Scope }
import ./state { State }

// Returns a count for each of `waivers`, whether or not its rule binds the hotel. A hotel may have
// 50 MB of records, so they're walked just once, and none is copied.
pub fn counts(state: State, overseer: Overseer, waivers: [(Rule, Scope)]) -> List<Int> {
  var totals = List.filled(waivers.size, 0)
  if waivers.is_empty() { return totals }

  for row in state.records_of(overseer) {
    (_, record_type, id) = row.key()
    row.read(stored => tally(edit totals, waivers, record_type, id, overseer.open(stored)))
  }

  totals
}

fn tally(edit totals: [Int], waivers: [(Rule, Scope)], record_type: Str, id: Str, record: Record) {
  for at, (rule, scope) in waivers {
    if rule.field.record_type == record_type and record.needs(id, rule, scope) { totals[at] += 1 }
  }
}
