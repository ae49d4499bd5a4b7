# Reviews

## 2027-01-07, of b3ce22b

I found one bug, and no wrong figure, lost data or leak. Everything was run on `stet build`'s
program, on four cores.

### Bug: one slow cable makes the bridge's report fail, unless it's first on its page
**Input.** Add a bridge with the cables A, B and C, and no stages. A and C have no readings. Send B
the batches 1 to 16,000, apart from every eighth. Each has 10,000 readings a second apart, from
3,000 to 3,150 kN, and is dated a day after the one before, from 1980. That's 140 million readings,
which take under a minute to send, and 1.5 GB. B's own report gets 200 in about 12 s. Then ask for
`GET /bridges/ID/wear`, with the server otherwise idle.

**Right answer.** 200, with A's report and `"next": "A"`. README.md says that a page has "fewer if
they take over 10 s", and that "a bridge's pages come in time if each cable's report does". B's is
well within its 30 s. The owner accepted that lost batches add time, but not that the report fails.

**What it did.** After 10.0 s, it gave 503
`{"error": "unavailable", "message": "the request was interrupted"}`. It did so on every try, with
`limit=50` too, and after a restart. The reply has no `next`, so whoever follows the pages as
README.md says gets no cable's wear at all.

**Nearby cases.**
- `?limit=1` gives A, and `?after=A` gives B in 12 s, so no data is harmed.
- It still fails if a cable that takes 2 s comes before B. If that cable takes 6 or 7 s, the page is
  rightly cut short.
- Pages of ten cables that take 3 s each, or of fifty that take 0.5 s, are rightly cut short too.
  slow/bridge_report.stet is of that kind.

### For the owner to decide
README.md or NOTES.md names each of these gaps. I tried them, and they could hurt a user.
1. **A wrong `max_gap_ms` can't be put right once it shows in a report.** With 2 for 2000, one batch
   makes the wear `incomplete`, and `DELETE` then gets 409 `cable_has_history`. The cable stays in
   the bridge's report for good. That's the open question in NOTES.md.
2. **Removing a cable can hide that it was never monitored.** I added a cable after a stage had
   begun, and sent it nothing, so it was `incomplete`. An engineer removed it, and nothing shows the
   contractor or the owner that it was ever there.
3. **A new table can erase wear, with no sign.** Raising `harmless_up_to_kn` to 500 took a cable
   from 0.0001 to 0, still `complete`, even with `as_received=true`. Exclusions leave a record, but
   this doesn't. You accepted that "for now".
4. **Two wrong batch numbers in a row can't be undone.** After 1, 4294967295 and 4294967296, batch 4
   gets 409 `out_of_order`, and both withdrawals get 409 `not_stray`. The gauge can only go on from
   4294967297, with batches 2 to 4294967294 missing for good. Your ticket set that limit.

### What I tried, and found right
- **Figures.** 2,400 reports of 400 random cables matched my own model of ASTM E1049. They had up to
  600 batches in random order, with holes, silences, ties, withdrawals, exclusions and lifts, and
  stages that began on a reading or 1 µs from one. So did the pages of readings.
- **Input.** Odd times (years 0 and 9999, offsets, nanoseconds), tensions, batch numbers, ids,
  names, reasons and queries, new passwords that resemble the old, and README.md's commands. A leap
  second is read as the next second, so a batch that has both 23:59:60 and 00:00:00 gets 400.
- **Callers.** Twenty routes as a contractor, an owner, another bridge's engineer, a stranger,
  another cable's gauge and nobody. A repeat by someone who has since been removed.
- **Crashes and files.** Four kills while 32 callers sent batches, some of them twice: every
  acknowledged one was there once. A log or a table that's cut short, damaged or missing is refused,
  and so is a second server. A link to the data works.
- **Size.** 1,000 cables with keys. 20 million readings, realistic or noise, with 500 stages and 500
  exclusions took under 3 s, and no batch was refused while several reports ran.

### What's called proved
Two sentences in README.md said more than their claims, and I corrected them.
- It said that a well-formed batch from its gauge is taken. The claims would hold if the checks on a
  batch's form or its gauge refused every batch, so passing those is only tested.
- It read as if removing a cable were proved to leave other gauges alone. The claims don't cover the
  library's keys, so it's only tested that the right one is revoked, and that the others still work.
