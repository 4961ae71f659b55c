# Hotel standards by inheritance

An HTTP service where a hotel group's record types are narrowed by each chain and country.
Administrators define the base types. Chain and country managers add fields, tighten ranges, shorten
choice lists and fix values. Each hotel gets the combination that applies to it, and a change that
would leave any hotel unable to comply is refused, naming the rules that clash.

## Running it

    stet build
    ADMIN_NAME=root ADMIN_PASSWORD='a long secret' tmp/main

That makes the first administrator. `HOST` and `PORT` default to 127.0.0.1 and 8080, `DATA` is the
folder for its data (data/), and `HOSTS` lists the names that it answers to once deployed.

In another shell:

```sh
token=$(curl -s 127.0.0.1:8080/login --json '{"name":"root","password":"a long secret"}' |
  sed 's/.*"token":"\([^"]*\)".*/\1/')
api() { curl -s -X "$1" "127.0.0.1:8080$2" -H "Authorization: Bearer $token" --json "$3"; echo; }

api PUT /types/room '{"name":"Room"}'
api PUT /chains/lux '{"name":"Lux"}'
api PUT /chains/inn '{"name":"Inn"}'
api PUT /countries/jp '{"name":"Japan"}'
api PUT /hotels/osaka '{"name":"Osaka","chain":"inn","country":"jp"}'

api PUT /standards/group/room/area '{"kind":"decimal","required":true,"min":10}'
api PUT /standards/chain:lux/room/area '{"min":30}'
api PUT /standards/country:jp/room/area '{"max":25}'
api PUT /standards/chain:inn/room/area '{"min":8}'      # refused: the group's minimum is 10

api GET /hotels/osaka/standards/room                    # 10 to 25, and who says so
api PUT /hotels/osaka/records/room/101 '{"values":{"area":20.5}}'
api GET /hotels/osaka/rebranding/lux                    # room 101 would fail, and 30 clashes with 25
api PUT /hotels/osaka '{"name":"Osaka","chain":"lux","country":"jp"}'   # refused for that clash
```

## The API

A *source* of rules is `group`, `chain:ID` or `country:ID`. A *post* is a source or `hotel:ID`, and
those who hold `group` are the administrators, who may call everything. You choose the ids of chains,
countries, types, hotels, fields and records, from `a-z 0-9 - _`.

| Route | Body | Who else may call it |
|-|-|-|
| `POST /join`, `/login` | `name`, `password` | Anyone |
| `GET /me`, `POST /logout` | | Any account |
| `POST /password` | `password`, `new_password` | Any account |
| `GET /people`, `PUT DELETE /people/:id/posts/:post` | | Nobody |
| `PUT /chains/:id`, `/countries/:id`, `/types/:id` | `name` | Nobody |
| `PUT /hotels/:hotel` adds or rebrands | `name`, `chain` or null, `country` | Nobody |
| `DELETE /hotels/:hotel`, with its records | | Nobody |
| `GET /chains`, `/countries`, `/types`, `/hotels`, `/hotels/:hotel` | | Any manager |
| `GET /standards/:source/:type` | | Any manager |
| `PUT DELETE /standards/:source/:type/:field` | See below | The source's managers |
| `GET /hotels/:hotel/standards/:type`, or with `?record=ID` | | Any manager |
| `GET /hotels/:hotel/waivers` | | Any manager |
| `PUT DELETE /hotels/:hotel/waivers/:rule` | `reason`, and maybe `allow` and `records` | Managers of the rule's source |
| `PUT DELETE /hotels/:hotel/records/:type/:id` | `values` | The hotel's managers |
| `GET /hotels/:hotel/records/:type`, or with `/:id` | | Managers of the hotel, its chain or its country |
| `GET /hotels/:hotel/failing-records` | | The same |
| `GET /hotels/:hotel/rebranding/:chain` | | The same |

Lists and reports come in pages. Pass `limit`, and a page's `next` as `from`. A page of large items may
end early.

A PUT to `/standards` replaces all that the source demands of that field. Each of these members
becomes a rule with its own id:

- `kind`: `integer`, `decimal`, `text` or `boolean`. A chain or a country needs it only for a field
  that the group doesn't have.
- `required`: true.
- `min` and `max`: inclusive bounds on a number.
- `choices`: a list of values, and `fixed`: one value.

If a new rule would clash in a few hotels, send their waivers with it, as in
`{"min":30,"waivers":[{"hotel":"osaka","restriction":"min","reason":"A listed building"}]}`.

A waiver lifts its rule for the whole hotel, unless it has one or both of these. A second grant
replaces all of it, and gets 409 if that would cause a clash.

- `allow` is another inclusive bound for a `min` or a `max`, or a list of extra values for `choices` or
  `fixed`. A value meets the rule if either permits it, and all other rules still bind. An `allow` gets
  422 `wrong_kind` if it doesn't suit the rule or the field, and 422 `not_looser` if it adds nothing.
- `records` lists the ids that the waiver covers, saved or not. Other records get the rule in full.

Neither list may be empty, and the two may take 8,000 bytes of JSON together, as they're sent back.
An allowance that covers a record and falls short is shown as `allow`, on the rule in `breaks_rules`
and on the violation in a report. Clashes are judged for a record that no waiver names, and so is a
hotel's standard, unless you pass `?record=ID`.

In a hotel's list of waivers, and in the reply to a grant, each waiver has `needed_by`. That's how many
of the hotel's saved records break its rule as it's set, and meet it with this waiver. Other rules make
no difference, and nor does whether this one binds the hotel yet. A waiver that shows 0 stays until it's
ended, and revoking it may still be refused for a clash. The count is only for those who may read the
hotel's records, so other managers get the waiver without it.

A lower `min`, a higher `max`, or `choices` with every old value and more is *looser*. It gets a new
id, and the old rule's waivers pass to it, each with its `allow`, `records`, reason, granter and time.
The reply lists them as `carried_waivers`, by `hotel` and new `rule`. Any other change to a rule ends
its waivers, and those are its `ended_waivers`.

Errors have an `error` code and a `message`. These also name rules:

| Status | `error` | Has |
|-|-|-|
| 409 | `clash` | Up to 20 `clashes`, each with its `rules` and all its `hotels`, and `has_more_clashes` |
| 409 | `field_in_use` | The `rules` that rely on a field that the group would remove |
| 422 | `widens` | The group's `rules` that would be loosened |
| 422 | `breaks_rules` | The `rules` that a record breaks |

The quotas are these, and a change that would go past one gets 409:

- The group may have 20,000 hotels.
- A source may have 5,000 rules. Its choices and fixed values may take 5 MB in all, where each counts
  as its JSON and 20 bytes more.
- Each source may have 1,000 waivers at each hotel. A waiver counts against its rule's source, whoever
  grants it.
- A hotel may have 20,000 records, of all types together, and they may take 50,000,000 bytes. Each value
  counts as its field's name, its JSON and 20 bytes more.

A body may have 64 KiB, and a list 500 choices. Numbers are exact, with up to six places, within
±10¹². All data is held in memory as well as on disk. The largest changes take about 12 seconds, and
other writes wait for them. A waiver with 8,000 bytes of short ids or values takes about 110 KB of
memory. Carrying waivers needs spare memory of about three times their reasons, and as much again as
their lists take.
Removing a hotel takes about 10 ms for each 1,000 of its waivers. At a hotel with 20,000 records,
counting takes up to 40 ms for a grant, and about half a second for a page of 500 waivers. That page
takes 10 seconds if all its waivers are of lists on one field that holds the hotel's whole 50 MB.

## What's proved, and what isn't

**No hotel has a required field with no possible value,** for any record, named by a waiver or not.
This is checked on every write, whichever route makes it, and the check is proved. A new server has no
such hotel, and no change that passes the check makes one. The check objects to no other change. It
judges each field alone, and not whether a whole record would fit in a request.

**Proved,** for all rules, hotels and waivers, about the functions that decide:

- A record is bound by exactly the stored rules of the group, its chain and its country, less those
  that are lifted for it, and each has just the allowance that covers it. So every group rule binds it
  as far as that very rule isn't waived.
- Granting a waiver stores just the `allow` and `records` that were sent, for that rule and that hotel,
  and changes no other waiver or rule. A rule's waivers end with it.
- A record gets past a rule only by a waiver of that rule which covers it, and only as far as any
  allowance goes. It breaks no rule with its waivers that it would meet without them.
- A minimum, a maximum or a list counts as looser exactly when it allows every value that the old one
  did, and more. When a source's rules are replaced, a waiver passes only to that source's looser rule
  on the same field, at the same hotel, and with all of it unchanged.
- Replacing rules with ones that are all the same or looser makes no record fail that passed, and gives
  no hotel a clash, in its own chain or any other. That waivers are carried when the same change
  tightens or adds another rule is only tested.
- The search of a field finds a clash exactly when some hotel has one, and the search of a hotel
  exactly when some field has one. Unless they find more than 20, they name every such hotel or field.
  Each hotel that a clash names inherits its rules and can't meet them, given its waivers. A clash from
  the search of a field names every such hotel, however many clashes there are.
- When a clash's rules are picked, none is needless: without any one, the rest could be met, with the
  allowances of the hotel that they were picked for.
- A combined choice list has exactly the values that every rule or its allowance permits. A combined
  bound lets in exactly the numbers that every such bound or its allowance does, and a combined kind
  has exactly the values that are of every kind.
- A change loosens a group rule exactly when it says that a required field isn't, or has a new
  restriction that allows a value which that rule forbids. A list or a fixed value is compared with
  every group rule, and a minimum, a maximum or a kind with the group's rule of the same sort.
- Checking a record names every rule that it breaks, given the waivers that cover it, and no other.
- A preview's verdict on a record is right. It fails exactly when it breaks a rule that would bind the
  hotel, given the waivers that cover it. Just those rules are named, each with any allowance that fell
  short, and `fails_today` says the same of today's rules. Walking the records in pages is only tested.
- A waiver's count is exactly the number of the hotel's saved records, of its rule's type, that break
  the rule as it's set and meet it with the waiver. Ending a waiver makes a record break no further rule
  unless it needs that waiver. Putting each count on its own waiver in a reply is only tested.
- A hotel's records are opened to exactly the administrators and the managers of that hotel, its chain
  or its country. For anyone else, a record makes no difference to looking up any record, or to the
  refusal, and a walk has only the rows of the hotel that it was allowed for.

**Proved of every route,** and checked on every write too: only administrators change catalogs and
hotels, or appoint and dismiss managers; only a rule's own source or an administrator adds, removes or
waives it; and only a hotel's managers or an administrator change its records.

These proofs take as given what a single rule or allowance permits, which is only tested, and that the
store's tables and indexes work as documented. They stop short of the JSON, and say nothing of a request
that panics or of how long a reply takes.

**Enforced by the compiler:** a route can't reach or count records without a permission for their
hotel, apart from an administrator's removing the hotel, a preview saves nothing, and counting the
records that need a waiver changes nothing.

**Only checked on every write:** a chain's or a country's new rule narrows the group's; a rule's id
never comes to mean another restriction; a waiver has a hotel and a rule; and the quotas.

**Only tested:** that routes hand the right things to those functions, accept a valid request and send
what was decided; who may appoint or dismiss an administrator; which waivers end when a hotel moves;
which ones a reply lists as carried or ended; which `allow` and `records` are refused;
that each source's room for waivers is its own;
who may read standards and waivers; what a repeated write gets; and what survives crashes and
simultaneous changes.

- src/agreement.tests sends random requests as administrators, managers and outsiders, and compares
  the replies with a plain model, including the rules and hotels that refusals name.
- src/access.tests checks that an outsider is sent the same bytes by every route, whether or not
  another hotel has a record.
- test/heavy_waivers.stet, test/crowded_hotel.stet, test/bulky_rules.stet, test/varied_allowances.stet,
  test/widest_waivers.stet, test/needed_waivers.stet and the scripts in slow/ run the server at its quotas.

NOTES.md has the decisions that the spec left open. To read the code, start at src/rules.stet.
