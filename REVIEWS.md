# Reviews

## 2027-01-08, at f71ef3e

One bug, which shows only near the quotas. No wrong verdict, wrong count, lost write or leak was found.

**Tried,** all on the built server:

- About 75,000 random steps against a model written for this review, with restarts. It compared
  clashes, carried and ended waivers, standards, saves, previews, pages and `needed_by`.
- Odd numbers and text, misspelled and repeated JSON names, strangers and other offices' managers, and
  repeats after a rebranding, a restart or a dismissal.
- A chain, a country and a rebranding racing toward one clash, and two administrators dismissing each
  other. Kills during writes, a journal cut short, and data saved by the build at 690f874.
- The quotas, alone and together: 20,000 records under 15,000 rules, 3,000 of the widest waivers, and
  20,000 hotels that each have one. The slowest reply was a report of failing records, at 15 s, with
  20,000 records that each needed allowances on 297 fixed texts of 50,000 bytes.

### Bug: a hotel's standard sometimes gets 500 when both its waivers and its lists are near their quotas

**Input.** Paris is a Lux hotel in France. For each `i` from 0 to 2,999, taking `group`, `chain:lux` and
`country:fr` in turn as the source:

1. `PUT /standards/SOURCE/room/i` with `{"kind":"integer","required":true,"choices":[5000,…,5205]}`.
2. Waive that list for Paris, with a `reason` of 2,000 🏨 and `"allow":[-99,…,1743]`.

All of those are accepted. Then send `GET /hotels/paris/standards/room` several times, one at a time, to
a server that's doing nothing else.

**Right answer.** 200 with the whole standard, every time. SPEC.md says that each hotel gets the
combination that applies to it, and this hotel is within every quota in README.md.

**What it did.** Three of eight requests got this, after about 2 s, one before a restart and two after:

    500 {"error":"over_cpu","message":"this needs more CPU time than a request's limit of 250 ms: ask for less at a time"}

The others got 200, with 83 MB. The route has no pages, so the caller can't ask for less. With reasons
of 2,000 `\u0001`, four of nine failed. With 35 choices of 120 characters and the texts "1000" to "2141"
allowed, two of 22 failed. It depends on timing, and wasn't seen with plain letters for reasons, with
one choice in each list, or with half as many fields.

### For the owner to decide

README.md or NOTES.md allows for each of these, but they could hurt a user. Each was tried.

1. **One chain's waivers can fill the server.** Their quota is for each hotel, and a chain may waive its
   rules at any hotel. With `STET_MEMORY=1G`, Inn's manager granted 7,420 waivers with 8,000-byte
   allowances at eight Lux hotels. Paris's manager then got 507 for saving one room. Should a source's
   waivers have a quota in all, as a hotel's records do?
2. **Once the group shortens a list, a chain can't add to its own and keep its waivers.** The group has
   king, twin, futon and bunk. Lux has king and futon, and allows Paris a bunk. The group drops futon.
   Lux's king, futon and twin gets 422 `widens`. Its king and twin gets 200, and only gives hotels more
   choice, but it isn't *looser*, so the waiver ends and Paris's room fails. Should a value that the
   group has already ruled out count when lists are compared?
3. **A source that the group has contradicted may ease a rule, but not just drop one.** A chain with no
   hotels has `{"min":20,"max":30}`, and the group raises its required field's minimum to 40.
   `{"max":30}` gets 409 `clash`, and so does sending both again. `{"max":31}` gets 200. NOTES.md says
   that it may "loosen its rules … if it adds or tightens none", which a manager could take to cover this.
4. **A mistaken rebranding can't always be undone.** Osaka is in Lux thanks to a waiver. Moving it to Inn
   ends the waiver, and the reply doesn't say so. Moving it back gets 409 `clash`, and the waiver's
   reason and scope are gone. Should the preview or the reply list the waivers that end?
5. **Withdrawing a field blocks edits to the records that have it.** Paris saves a room with Inn's `note`,
   and Inn withdraws that field. No report lists the room, but changing its area gets 422
   `unknown_fields` until the note is thrown away.
6. **A chain that grants a waiver ahead of a rebranding gets no `needed_by`.** That's the open question in
   NOTES.md. The ticket asks for a count in the reply to a grant, and rule 6 forbids this one.
