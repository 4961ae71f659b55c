# Hotel standards by inheritance

This is an HTTP service for a hotel group that describes its rooms and amenities in one way, while its
chains and country offices each add demands of their own. The group's administrators define the base
record types. Chain and country managers add fields, tighten ranges, shorten choice lists and fix values.

Each hotel gets the combination that applies to it, with the source of every rule and any waivers. A
change that would leave any hotel unable to comply is refused, and the refusal names the rules that
clash. Before a hotel moves to another chain, a preview shows which of its records would fail there.

- [Running it](#running-it) has an example that goes from an empty server to a rebranding.
- [The API](#the-api) lists the routes, and then covers [rules](#rules), [waivers](#waivers),
  [rebranding](#rebranding), [errors](#errors), [quotas](#quotas) and [time and memory](#time-and-memory).
- [What's proved, and what isn't](#whats-proved-and-what-isnt) says how each promise is checked.

## Running it

Build the server and start it. The two variables make its first administrator.

    stet build
    ADMIN_NAME=root ADMIN_PASSWORD='a long secret' tmp/main

It listens on 127.0.0.1:8080 unless you set `HOST` or `PORT`, and keeps its data in data/ unless you set
`DATA`. Once it's deployed, set `HOSTS` to the names that it should answer to.

Then run this in another shell. `api` takes a token, a method, a path and maybe a body. It prints the
reply and its status, which is the number in each comment.

```sh
url=http://127.0.0.1:8080
api() { curl -s -w ' %{http_code}\n' -H "Authorization: Bearer $1" -X "$2" "$url$3" --json "$4"; }
pick() { sed "s/.*\"$1\":\"\([^\"]*\)\".*/\1/"; }
root=$(curl -s "$url/login" --json '{"name":"root","password":"a long secret"}' | pick token)

# The group has two chains, and an Inn in Osaka.
api "$root" PUT /types/room '{"name":"Room"}'                                   # 201
api "$root" PUT /chains/lux '{"name":"Lux"}'                                    # 201
api "$root" PUT /chains/inn '{"name":"Inn"}'                                    # 201
api "$root" PUT /countries/jp '{"name":"Japan"}'                                # 201
api "$root" PUT /hotels/osaka '{"name":"Osaka","chain":"inn","country":"jp"}'   # 201

# Lux and Japan narrow the group's rule on a room's area. Inn tries to widen it, and is refused.
api "$root" PUT /standards/group/room/area '{"kind":"decimal","required":true,"min":10}'   # 200
api "$root" PUT /standards/chain:lux/room/area '{"min":30}'                     # 200
api "$root" PUT /standards/country:jp/room/area '{"max":25}'                    # 200
api "$root" PUT /standards/chain:inn/room/area '{"min":8}'                      # 422

# Osaka's standard is 10 to 25, and one of its rooms is saved.
api "$root" GET /hotels/osaka/standards/room                                    # 200
api "$root" PUT /hotels/osaka/records/room/101 '{"values":{"area":20.5}}'       # 201

# Under Lux that room would fail, and Lux's 30 clashes with Japan's 25, so the move is refused.
api "$root" GET /hotels/osaka/rebranding/lux                                    # 200
api "$root" PUT /hotels/osaka '{"name":"Osaka","chain":"lux","country":"jp"}'   # 409

# Ann signs up, and is appointed to manage Lux.
ann=$(curl -s "$url/join" --json '{"name":"ann","password":"another long secret"}' | pick token)
ann_id=$(api "$ann" GET /me | pick id)
api "$root" PUT "/people/$ann_id/posts/chain:lux"                               # 204

# She looks up the id of Lux's one rule, and waives it for Osaka as far down as 20.
rule=$(api "$ann" GET /standards/chain:lux/room | pick id)
api "$ann" PUT "/hotels/osaka/waivers/$rule" '{"reason":"A listed building","allow":20}'   # 201

# Now the preview finds nothing wrong, and the move is made. Osaka's standard becomes 20 to 25.
api "$root" GET /hotels/osaka/rebranding/lux                                    # 200
api "$root" PUT /hotels/osaka '{"name":"Osaka","chain":"lux","country":"jp"}'   # 200
api "$ann" GET /hotels/osaka/standards/room                                     # 200
```

## The API

A *source* of rules is `group`, `chain:ID` or `country:ID`. A *post* is a source or `hotel:ID`, and
those who hold `group` are the administrators, who may call everything. You choose the ids of chains,
countries, types, hotels, fields and records, from 1 to 64 of `a-z 0-9 - _`. A PUT whose own id is
malformed gets 400, and any other id in a path gets 404 if it names nothing.

| Route | Body | Who else may call it |
|-|-|-|
| `POST /join`, `/login` | `name`, `password` | Anyone |
| `GET /me`, `POST /logout` | | Any account |
| `POST /password` | `password`, `new_password` | Any account |
| `GET /people`, `PUT DELETE /people/:id/posts/:post` | | Nobody |
| `PUT /chains/:id`, `/countries/:id`, `/types/:id` | `name` | Nobody |
| `PUT /hotels/:hotel` adds or rebrands | `name`, `chain` or null, `country` | Nobody |
| `DELETE /hotels/:hotel`, with its records | | Nobody |
| `GET /chains`, `/countries`, `/types`, `/hotels`, `/hotels/:hotel` | | Any manager |
| `GET /standards/:source/:type` | | Any manager |
| `PUT DELETE /standards/:source/:type/:field` | See below | The source's managers |
| `GET /hotels/:hotel/standards/:type`, or with `?record=ID` | | Any manager |
| `GET /hotels/:hotel/waivers` | | Any manager |
| `PUT DELETE /hotels/:hotel/waivers/:rule` | `reason`, and maybe `allow` and `records` | Managers of the rule's source |
| `PUT DELETE /hotels/:hotel/records/:type/:id` | `values` | The hotel's managers |
| `GET /hotels/:hotel/records/:type`, or with `/:id` | | Managers of the hotel, its chain or its country |
| `GET /hotels/:hotel/failing-records` | | The same |
| `GET /hotels/:hotel/rebranding/:chain` | | The same |

Lists and reports come in pages. Pass `limit`, and a page's `next` as `from`. A page of large items may
end early.

### Rules

A PUT to `/standards` replaces all that the source demands of that field. Each of these members
becomes a rule with its own id:

- `kind` is `integer`, `decimal`, `text` or `boolean`. A chain or a country needs it only for a field
  that the group doesn't have.
- `required`, if it's true, means that every record has to have the field.
- `min` and `max` are inclusive bounds on a number.
- `choices` lists the values that are allowed, and `fixed` allows just one.

A chain or a country can only narrow what the group allows. A new rule that would *widen* one of the
group's is refused. A value may stay in a source's list after the group has ruled it out, though hotels
don't get it, so only a value that's added to the list can widen.

A source may *loosen* its own rule, with a lower `min`, a higher `max`, or `choices` that have every old
value and more. The looser rule gets a new id, and the old rule's waivers pass to it, each with its
`allow`, `records`, reason, granter and time. The reply lists them as `carried_waivers`, by `hotel` and
new `rule`. Any other change to a rule ends its waivers, and the reply lists those as `ended_waivers`.
A DELETE withdraws all of the source's rules on the field, and their waivers end with them.

### Waivers

A waiver lets one hotel off one rule. It lifts the rule for the whole hotel, unless it has one or both
of these:

- `allow` is another inclusive bound for a `min` or a `max`, or a list of extra values for `choices` or
  `fixed`. A value meets the rule if either permits it, and all other rules still bind. An `allow` gets
  422 `wrong_kind` if it doesn't suit the rule or the field, and 422 `not_looser` if it adds nothing.
- `records` lists the ids that the waiver covers, saved or not. Other records get the rule in full.

Neither list may be empty, and the two may take 8,000 bytes of JSON together, as they're sent back.
An allowance that covers a record and falls short is shown as `allow`, on the rule in `breaks_rules`
and on the violation in a report. Clashes are judged for a record that no waiver names, and so is a
hotel's standard, unless you pass `?record=ID`.

A second grant replaces all of a waiver, and a DELETE revokes it. Either gets 409 if it would cause a
clash.

If a new rule would clash in a few hotels, send their waivers with it, as in
`{"min":30,"waivers":[{"hotel":"osaka","restriction":"min","reason":"A listed building"}]}`.

In a hotel's list of waivers, and in the reply to a grant, each waiver has `needed_by`. That's how many
of the hotel's saved records break its rule as it's set, and meet it with this waiver. Other rules make
no difference, and nor does whether this one binds the hotel yet. A waiver that shows 0 stays until it's
ended, and revoking it may still be refused for a clash. The count is only for those who may read the
hotel's records, so other managers get the waiver without it.

### Rebranding

`GET /hotels/:hotel/rebranding/:chain` previews a move to that chain, and changes nothing. Its `failing`
has the records that would fail there, each with the rules that it would break and whether it
`fails_today`. Its `can_rebrand` is false if there are `clashes`, since only a clash stops a move.

To make the move, PUT the hotel with its new `chain`. Its records are kept, and those that now break a
rule are in its `failing-records`. To clear a clash beforehand, the new chain can waive its rule for a
hotel that it doesn't have yet.

A hotel loses its waivers from a chain or a country that it leaves. The reply to its PUT lists them as
`ended_waivers`, and every page of a preview lists those that the rebranding would end.

### Errors

Errors have an `error` code and a `message`. These also name rules:

| Status | `error` | Has |
|-|-|-|
| 409 | `clash` | Up to 20 `clashes`, each with its `rules` and all its `hotels`, and `has_more_clashes` |
| 409 | `field_in_use` | The `rules` that rely on a field that the group would remove |
| 422 | `widens` | The group's `rules` that would be widened |
| 422 | `breaks_rules` | The `rules` that a record breaks |

### Quotas

A change that would go past one of these gets 409:

- The group may have 20,000 hotels.
- A source may have 5,000 rules. Its choices and fixed values may take 5 MB in all, where each counts
  as its JSON and 20 bytes more.
- Each source may have 1,000 waivers at each hotel. A waiver counts against its rule's source, whoever
  grants it.
- A source's waivers may take 60,000,000 bytes at all hotels together, including any that are sent with
  a rule. Each counts as its reason's bytes and 200 more. Each id or value in its lists adds 25, and the
  bytes of its text if it has any. That's room for 1,000 of the largest waivers, or 20,000 with
  200-letter reasons and 50 four-digit ids.
- A hotel may have 20,000 records, of all types together, and they may take 50,000,000 bytes. Each value
  counts as its field's name, its JSON and 20 bytes more.

A body may have 64 KiB, and a list 500 choices. Numbers are exact, with up to six places, within
±10¹².

### Time and memory

The largest changes take about 12 seconds, and other writes wait for them. Removing a hotel takes about
10 ms for each 1,000 of its waivers. At a hotel with 20,000 records, working out `needed_by` takes up to
40 ms for a grant, and about half a second for a page of 500 waivers. That page takes 10 seconds if all
its waivers are of lists on one field that holds the hotel's whole 50 MB.

All data is held in memory as well as on disk, and `STET_MEMORY` sets the limit. **A source at its quota
for waivers takes up to 210 MB, and loosening a rule needs up to 300 MB more while it's carried out.**
So 1 GB serves one such source with room to spare. Add 280 MB for each further one, since writes that add
data get 507 once three quarters of the limit is in use. An administrator's go on a little longer, and
managers then can't log in until something is removed.

A restart needs no more memory than the data had. A source that was over its quota before there was one
needs more in proportion, and until there's that much to spare, loosening its rule gets 503 or 507.

## What's proved, and what isn't

**No hotel has a required field with no possible value,** for any record, named by a waiver or not.
This is checked on every write, whichever route makes it. The check is proved to stop exactly the
changes that would leave a hotel with such a field. It judges each field alone, and not whether a whole
record would fit in a request.

**These are proved of every route,** and checked on every write too:

- Only administrators change chains, countries, types and hotels, or appoint and dismiss managers.
- Only a rule's own source or an administrator adds, removes or waives it.
- Only a hotel's managers or an administrator change its records.

**These are proved of the functions that decide,** for all rules, hotels and waivers. That each route asks
them the right question, acts on the answer and sends it is only tested.

*Standards*

- A record is bound by exactly the rules of the group, its chain and its country, except as far as
  the waivers that cover it go.
- No chain or country gives a hotel a value that the group forbids it, whatever its own list has.
- A combined choice list has exactly the values that every rule, or its allowance, permits. A combined
  minimum, maximum or kind is exact too.
- A chain's or a country's change counts as widening exactly when it calls a field optional that the
  group requires, or has a new restriction that allows a value which the group's forbids. A fixed
  value, or a value that's added to a list, is compared with every group rule, and one that stays in the
  source's list with none. A minimum, a maximum or a kind is compared only with the group's rule of the
  same sort.

*Clashes*

- A search for clashes finds one exactly when there is one. Unless it finds more than 20, it names every
  hotel that has a clash on the field in question, or every such field of the hotel in question.
- Each hotel that a clash names inherits its rules and can't meet them, given its waivers. When a field's
  rules change, each clash names every such hotel.
- The step that picks a clash's rules for a hotel picks only essential ones: without any one, that
  hotel could meet the rest. That a search names no more rules than those is only tested.

*Waivers*

- Granting a waiver stores just the `allow` and `records` that were sent, for that rule and that hotel.
  It changes no other waiver or rule.
- A record gets past a rule only by a waiver of that rule which covers it, and only as far as any
  allowance goes. A waiver never makes a record break a rule.
- A minimum, a maximum or a list counts as looser exactly when it allows every value that the old one
  did, and more.
- A rule's waivers end with it, or pass unchanged to that source's looser rule on the same field. They
  never pass to another hotel.
- Replacing rules with ones that are all the same or looser makes no record fail that passed, and gives
  no hotel a clash, in its own chain or any other. This leaves out waivers that are sent with the
  change, which may go less far than the ones they replace. That waivers are carried when the same
  change tightens or adds another rule is only tested.
- A move ends exactly the hotel's waivers from the chain or country that it leaves. Those are the ones
  that are worked out for a preview of the same move, and for the move's reply.
- A waiver's count is exactly the number of the hotel's saved records, of its rule's type, that break
  the rule as it's set and meet it with the waiver. If the waiver ends, only those records can break a
  further rule.

*Records*

- Checking a record names every rule that it breaks, given the waivers that cover it, and no other.
- A preview fails a record exactly when it would break a rule under the other chain, given the waivers
  that cover it. It names just those rules, each with any allowance that fell short, and `fails_today`
  is exact too. That the pages leave out no record is only tested.
- Permission to read or count a hotel's records goes to exactly the administrators and the managers of
  that hotel, its chain or its country, and it reaches no other hotel's. Anyone else who looks up a
  record gets the same refusal, whether or not it exists.

All these proofs take as given what a single rule or allowance permits, which is only tested, and that
the store's tables and indexes work as documented. They don't cover reading or writing JSON, and they
don't promise that a request gets an answer: it could still panic, or run out of time or memory.

**The compiler enforces these:**

- A route can't reach or count records without a permission for their hotel, except when an
  administrator removes the hotel.
- A preview saves nothing, and counting the records that need a waiver changes nothing.

**These are only checked on every write:**

- A chain's or a country's new rule narrows the group's.
- A rule's id never comes to mean another restriction.
- A waiver has a hotel and a rule.
- No change goes past a quota.

**These are only tested:**

- A valid request is accepted, and a record that breaks a rule isn't saved.
- A change is also refused when its source's rules and the group's clash before any waiver, even if no
  hotel is affected.
- Only the right people appoint or dismiss an administrator, or read standards and waivers.
- The reply to a rule change lists just the waivers that were carried or ended.
- An `allow` or a `records` is refused as described above, and each source's quotas for waivers are its
  own.
- Each count in a reply is on the right waiver.
- The server starts again on whatever it accepted, and the quotas need the time and memory given above.
- A repeated write gets the reply that NOTES.md describes, and accepted writes survive crashes and
  simultaneous changes.

The broadest tests are these:

- src/agreement.tests sends random requests as administrators, managers and outsiders, and compares
  the replies with a plain model, including the rules and hotels that refusals name.
- src/access.tests checks that an outsider is sent the same bytes by every route, whether or not
  another hotel has a record.
- The scripts in test/ and slow/ run the built server at its quotas, and each is named for the ones that
  it tries. Those for the waiver size quota, and test/full_memory.stet, run it under a memory limit and
  restart it there.
- test/readme_example.sh runs the example above, as it's shown.

NOTES.md has the rules that must always hold, and the smaller ones that aren't given here.
To read the code, start at src/rules.stet.
