# Notes

## Rules that must always hold

1. A chain or a country can only narrow what the group allows. None gives a hotel a value that the
   group forbids it, even one that's still in its own list.
2. A waiver lets through only what it says: its own rule, at its own hotel, for the records that it
   names, as far as it allows. It passes only to that rule's looser replacement, and unchanged.
3. No record of any hotel, named by a waiver or not, ever has a required field with no possible value.
   A change that would cause that is refused, and the refusal names rules that really clash.
4. A combined choice list has every value that each rule or its allowance permits, and no other.
5. A rebranding preview lists exactly the records that would fail, and exactly the waivers that the
   move then ends. It changes nothing.
6. Only an office's own managers and the group's administrators change or waive its rules, and a
   hotel's records are seen only by those who are responsible for that hotel. Nobody else's
   replies depend on them, not even a count or a refusal.
7. Loosening a rule never makes a record fail that passed before, and never causes a clash.
8. No source's waivers use up another source's quota, at one hotel or in all.
9. No record is worse off with a waiver than without it, even after the rule is loosened.
10. A waiver's `needed_by`, where it's shown, is exactly the number of the hotel's saved records that
    break its rule as it's set, and meet it with that waiver.
11. Counting changes no waiver, no record and no verdict on a record.
12. The server starts again, with the same settings, on whatever it accepted.

## Other rules

### Fields and rules

- A restriction that's sent again unchanged keeps its id and its waivers. One that's withdrawn and set
  again has a new id, and no waivers.
- A choice list is a set, so repeating or reordering its values changes nothing. Text is matched
  exactly, including its case.
- A combined choice list also leaves out what a range, a kind or a fixed value rules out.
- `integer` narrows `decimal`. Fields that a chain and a country add under one name are one field.
- The group may tighten a rule past a chain's or a country's, or change a field's kind under their
  rules, unless a hotel is left with a clash. Their rules stay on the books, and hotels get both.
- A listed value that no longer suits the field's kind gets 422 `wrong_kind`, as 2.5 does once the group
  has made a decimal an integer. It may stay if the list is sent with a `kind` that it suits, and that
  the source already has.
- A standard shows its `rules` as they were set. Allowances are in its `waivers`.

### Clashes

- An optional field may have no possible value. Making it required is then refused.
- A chain's or a country's change is refused if its rules and the group's clash, before any waiver,
  even when no hotel is affected. So is the group's, if its own rules clash. That clash lists no
  hotels. The group may still make a rule that clashes with a source whose hotels it doesn't affect.
- While a source's rules clash with the group's, a change that leaves the clash is accepted only if it
  makes at least one rule looser, and has nothing else that's new. Just dropping a rule or resending
  them gets 409.
- A hotel may be listed in several clashes. It may also have others on that field, which are shown once
  these are mended. Each of a clash's rules is essential to it in at least one of its hotels.

### Waivers

- Nobody waives a field's kind, and waivers don't expire.
- A waiver that's granted ahead of a rebranding counts in previews, and passes to a looser rule like
  any other.
- A waiver that's sent with a looser rule replaces a carried one, which is still listed as carried.
  Like any replacement, it's refused if it goes less far and so causes a clash.
- A waiver's lists are shown in the order that they were sent, without repeats. Only the 8,000 bytes
  limit them, so an `allow` may have over 500 values. A null `allow` or `records` wasn't given.
- An `allow` has to suit the kind that its rule's source gives the field, or else the group's. It's
  compared with its own rule alone, so 29.5 goes further than a minimum of 30 even for an integer.
- An `allow` that's a lone text or boolean gets 422 `wrong_kind`. One that's neither a value nor a list
  of values gets 400, and so does a `?record=` that's empty or malformed.
- A preview lists the waivers that would end even when a clash would stop the move.

### Records

- Saved records hold up no change to the rules. They're kept, and reported as failing.
- A record may have any field that some source defines for its type, so that a hotel can prepare for a
  rebranding. Its value is only held to the rules that bind the hotel. Any other field gets 422
  `unknown_fields`, even one that the saved record has from before the field was withdrawn.
- A saved record fails only by breaking a rule, and not by having a field that was withdrawn, or that
  only its old chain defined.

### Quotas

- A source or a hotel that's already over a quota in bytes, whether for values, waivers or records,
  keeps what it has. It may make any change that doesn't add to that total.
- The quotas count a value's JSON as the service sends it back, so `2.50` counts as `2.5`.

### Repeated writes

- A write that's repeated under its `idempotency-key` gets the first reply. If its sender has since
  lost a post, by dismissal or with a removed hotel, it gets 409. So it does if that reply was over
  1 MiB, as when it listed some 10,000 to 20,000 waivers. It may also get 409 `already_done` when memory
  is short, as for a reply of over 2,000 bytes once half is in use.
- A repeated grant has the `needed_by` of its first reply, which was exact when it was granted. That's
  left out if its sender no longer oversees the hotel, as when it has been rebranded or removed.

### The group

- One server holds one group. Its chains aren't limited to twelve.
- Chains, countries and record types can be renamed, but not removed.
- An administrator can't dismiss themselves, so there's always one.
