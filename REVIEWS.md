# Reviews

The ticket "Five faults" has since fixed both the failing standard and the restart, and dealt with
questions 1, 2, 4, 6 and 7 and the repeated write. Questions 3 and 5 are still open.

## 2027-01-08, at f71ef3e

One bug, which shows only near the quotas. No wrong verdict, wrong count, lost write or leak was found.

**Tried,** all on the built server:

- About 75,000 random steps against a model written for this review, with restarts. It compared
  clashes, carried and ended waivers, standards, saves, previews, pages and `needed_by`.
- Odd numbers and text, misspelled and repeated JSON names, strangers and other offices' managers, and
  repeats after a rebranding, a restart or a dismissal.
- A chain, a country and a rebranding racing toward one clash, and two administrators dismissing each
  other. Kills during writes, a journal cut short, and data saved by the build at 690f874.
- The quotas, alone and together: 20,000 records under 15,000 rules, 3,000 of the widest waivers, and
  20,000 hotels that each have one. The slowest reply was a report of failing records, at 15 s, with
  20,000 records that each needed allowances on 297 fixed texts of 50,000 bytes.

### Bug: a hotel's standard sometimes gets 500 when both its waivers and its lists are near their quotas

**Input.** Paris is a Lux hotel in France. For each `i` from 0 to 2,999, taking `group`, `chain:lux` and
`country:fr` in turn as the source:

1. `PUT /standards/SOURCE/room/i` with `{"kind":"integer","required":true,"choices":[5000,…,5205]}`.
2. Waive that list for Paris, with a `reason` of 2,000 🏨 and `"allow":[-99,…,1743]`.

All of those are accepted. Then send `GET /hotels/paris/standards/room` several times, one at a time, to
a server that's doing nothing else.

**Right answer.** 200 with the whole standard, every time. SPEC.md says that each hotel gets the
combination that applies to it, and this hotel is within every quota in README.md.

**What it did.** Three of eight requests got this, after about 2 s, one before a restart and two after:

    500 {"error":"over_cpu","message":"this needs more CPU time than a request's limit of 250 ms: ask for less at a time"}

The others got 200, with 83 MB. The route has no pages, so the caller can't ask for less. With reasons
of 2,000 `\u0001`, four of nine failed. With 35 choices of 120 characters and the texts "1000" to "2141"
allowed, two of 22 failed. It depends on timing, and wasn't seen with plain letters for reasons, with
one choice in each list, or with half as many fields.

### For the owner to decide

README.md or NOTES.md allows for each of these, but they could hurt a user. Each was tried.

1. **One chain's waivers can fill the server.** Their quota is for each hotel, and a chain may waive its
   rules at any hotel. With `STET_MEMORY=1G`, Inn's manager granted 7,420 waivers with 8,000-byte
   allowances at eight Lux hotels. Paris's manager then got 507 for saving one room. Should a source's
   waivers have a quota in all, as a hotel's records do?
2. **Once the group shortens a list, a chain can't add to its own and keep its waivers.** The group has
   king, twin, futon and bunk. Lux has king and futon, and allows Paris a bunk. The group drops futon.
   Lux's king, futon and twin gets 422 `widens`. Its king and twin gets 200, and only gives hotels more
   choice, but it isn't *looser*, so the waiver ends and Paris's room fails. Should a value that the
   group has already ruled out count when lists are compared?
3. **A source that the group has contradicted may ease a rule, but not just drop one.** A chain with no
   hotels has `{"min":20,"max":30}`, and the group raises its required field's minimum to 40.
   `{"max":30}` gets 409 `clash`, and so does sending both again. `{"max":31}` gets 200. NOTES.md says
   that it may "loosen its rules … if it adds or tightens none", which a manager could take to cover this.
4. **A mistaken rebranding can't always be undone.** Osaka is in Lux thanks to a waiver. Moving it to Inn
   ends the waiver, and the reply doesn't say so. Moving it back gets 409 `clash`, and the waiver's
   reason and scope are gone. Should the preview or the reply list the waivers that end?
5. **Withdrawing a field blocks edits to the records that have it.** Paris saves a room with Inn's `note`,
   and Inn withdraws that field. No report lists the room, but changing its area gets 422
   `unknown_fields` until the note is thrown away.
6. **A chain that grants a waiver ahead of a rebranding gets no `needed_by`.** That's the open question in
   NOTES.md. The ticket asks for a count in the reply to a grant, and rule 6 forbids this one.

## 2027-01-08, at 627dcb7

A second look at the same code, where the review above didn't go. Two bugs, which show only once over
half of the server's memory is in use. No wrong verdict, lost write or leak was found. The bug above is
still open, and wasn't tried again.

**Tried,** all on the built server:

- Filling its memory with waivers, large records or small ones, and then restarting, logging in,
  repeating a write, easing a rule and removing data.
- Being demoted, dismissed or logged out while a request's body is still arriving. Repeats after a
  demotion or under another person's key, and malformed waivers that are sent with a rule.
- Writes that the disk refuses, a second server on the same folder, a folder reached through a link, each
  data file missing in turn, and kills while 20,000 waivers are carried.
- Paging a preview across deletions and a restart. Reports on 20,000 records, 40 at once and beside other
  traffic, and saves during a rule change at 20,000 hotels that each have three allowances.
- Renaming, rebranding and revoking at a hotel with 2,900 of the widest allowances.

### Bug: after a clean stop, the server can't start again on waivers that it accepted

**Input.** Start it with `STET_MEMORY=1G`. The group's `room` has a required decimal `area` with `min` 10,
and Lux has `min` 30. Paris and 8,200 other hotels are in Lux.

1. Lux's manager waives that minimum at each of the 8,200, with `"reason":"x"` and the ids "1000" to
   "2141" as `records`. All get 201.
2. Paris's manager saves a room of 40, and gets 201. No request has been refused.
3. Send SIGTERM, which ends it with status 0. Start it again with the same settings.

**Right answer.** It starts, and serves what it served before. SPEC.md asks for a service that stores its
data, and all of this is within the quotas and was accepted under the same memory limit.

**What it did.** It exited with status 2, every time, so no hotel is served and no waiver can be revoked:

    error: the loaded data leaves no room to serve requests within the 1024 MiB memory limit. Raise STET_MEMORY or the machine's limit to at least 1292 MiB

Nothing is lost: with 2G it starts, and has every waiver. With fewer waivers it starts, but refuses
work. In each of these, Paris saved a room just before the restart:

| Waivers | After the restart |
|-|-|
| 6,000 | Paris can save a room. |
| 6,500 | Saving a room gets 507. |
| 7,000 | So does a manager's login. |
| 8,000 | Saving a room and withdrawing Lux's rule get 507, and every login gets 503, even an administrator's. A session that's still open can revoke a waiver. |

It also fails to start when the lists are sent as `allow` on a text's choices, until grants get 507. With
2G and 16,000 waivers, saving gets 507 after the restart. A server that was filled with records until it
gave 507 did start again. This makes question 1 above more pressing, since one chain's manager can cause it.

### Bug, minor: a repeated write gets 409 in place of its first reply, once memory is half full

**Input.** As above, with 6,000 waivers, an optional text `note` and no restart. Paris's manager saves a
room with a note of 3,000 letters under an `idempotency-key`, gets 201, and sends the same request again.

**Right answer.** The same 201. NOTES.md promises the first reply, unless its sender has lost a post or it
was over 1 MiB.

**What it did.** 409 `already_done`. The same repeat got 201 before the waivers were granted, and one with
a note of 100 letters still does. The write isn't made twice, so it may be enough to correct NOTES.md.

### For the owner to decide

7. **A rule can have too many waivers to be eased.** With 1 GB and 5,000 of the waivers above, the server
   takes under 500 MB and saves records as usual. But lowering Lux's minimum to 28 got 503 "low on memory
   right now" four times in four, for an administrator too, and changed nothing. With 3,000 it gets 200.
   README.md says that carrying needs spare memory, but the reply suggests that waiting would help, and
   withdrawing the rule would end every waiver. Should a grant be refused once its rule could no longer
   be eased?
