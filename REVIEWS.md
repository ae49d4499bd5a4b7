# Reviews

## 2027-01-07, of b3ce22b

I found one bug, and no wrong figure, lost data or leak. Everything was run on `stet build`'s
program, on four cores.

### Bug: one slow cable makes the bridge's report fail, unless it's first on its page
**Input.** Add a bridge with the cables A, B and C, and no stages. A and C have no readings. Send B
the batches 1 to 16,000, apart from every eighth. Each has 10,000 readings a second apart, from
3,000 to 3,150 kN, and is dated a day after the one before, from 1980. That's 140 million readings,
which take under a minute to send, and 1.5 GB. B's own report gets 200 in about 12 s. Then ask for
`GET /bridges/ID/wear`, with the server otherwise idle.

**Right answer.** 200, with A's report and `"next": "A"`. README.md says that a page has "fewer if
they take over 10 s", and that "a bridge's pages come in time if each cable's report does". B's is
well within its 30 s. The owner accepted that lost batches add time, but not that the report fails.

**What it did.** After 10.0 s, it gave 503
`{"error": "unavailable", "message": "the request was interrupted"}`. It did so on every try, with
`limit=50` too, and after a restart. The reply has no `next`, so whoever follows the pages as
README.md says gets no cable's wear at all.

**Nearby cases.**
- `?limit=1` gives A, and `?after=A` gives B in 12 s, so no data is harmed.
- It still fails if a cable that takes 2 s comes before B. If that cable takes 6 or 7 s, the page is
  rightly cut short.
- Pages of ten cables that take 3 s each, or of fifty that take 0.5 s, are rightly cut short too.
  slow/bridge_report.stet is of that kind.

### For the owner to decide
README.md or NOTES.md names each of these gaps. I tried them, and they could hurt a user.
1. **A wrong `max_gap_ms` can't be put right once it shows in a report.** With 2 for 2000, one batch
   makes the wear `incomplete`, and `DELETE` then gets 409 `cable_has_history`. The cable stays in
   the bridge's report for good. That's the open question in NOTES.md.
2. **Removing a cable can hide that it was never monitored.** I added a cable after a stage had
   begun, and sent it nothing, so it was `incomplete`. An engineer removed it, and nothing shows the
   contractor or the owner that it was ever there.
3. **A new table can erase wear, with no sign.** Raising `harmless_up_to_kn` to 500 took a cable
   from 0.0001 to 0, still `complete`, even with `as_received=true`. Exclusions leave a record, but
   this doesn't. You accepted that "for now".
4. **Two wrong batch numbers in a row can't be undone.** After 1, 4294967295 and 4294967296, batch 4
   gets 409 `out_of_order`, and both withdrawals get 409 `not_stray`. The gauge can only go on from
   4294967297, with batches 2 to 4294967294 missing for good. Your ticket set that limit.

### What I tried, and found right
- **Figures.** 2,400 reports of 400 random cables matched my own model of ASTM E1049. They had up to
  600 batches in random order, with holes, silences, ties, withdrawals, exclusions and lifts, and
  stages that began on a reading or 1 µs from one. So did the pages of readings.
- **Input.** Odd times (years 0 and 9999, offsets, nanoseconds), tensions, batch numbers, ids,
  names, reasons and queries, new passwords that resemble the old, and README.md's commands. A leap
  second is read as the next second, so a batch that has both 23:59:60 and 00:00:00 gets 400.
- **Callers.** Twenty routes as a contractor, an owner, another bridge's engineer, a stranger,
  another cable's gauge and nobody. A repeat by someone who has since been removed.
- **Crashes and files.** Four kills while 32 callers sent batches, some of them twice: every
  acknowledged one was there once. A log or a table that's cut short, damaged or missing is refused,
  and so is a second server. A link to the data works.
- **Size.** 1,000 cables with keys. 20 million readings, realistic or noise, with 500 stages and 500
  exclusions took under 3 s, and no batch was refused while several reports ran.

### What's called proved
Two sentences in README.md said more than their claims, and I corrected them.
- It said that a well-formed batch from its gauge is taken. The claims would hold if the checks on a
  batch's form or its gauge refused every batch, so passing those is only tested.
- It read as if removing a cable were proved to leave other gauges alone. The claims don't cover the
  library's keys, so it's only tested that the right one is revoked, and that the others still work.

## 2027-01-07, a second review, of 13644ca

I looked where the review above didn't, and found one small new bug. I found no wrong figure, lost
data or leak. Everything was run on `stet build`'s program, on four cores. "B's batches" below are
like those above, with every eighth missing, but batch n is dated n days after 1800-01-01.

### The bug above is still open, and it breaks rule 12 too
**Input.** Add the cables A0 to A9, B and C, and send B's batches up to 24,000. `GET
/bridges/ID/wear` gives A0 to A9 at once, and `?after=A9` gives B in 14 s. Remove A5, and ask for
the first page again.

**Right answer.** 200, with the nine cables that are left before B, and `"next": "A9"`. Removing a
cable "never makes the bridge's report fail" (NOTES.md, rule 12).

**What it did.** It gave 503 after 10.0 s, on each of three tries.

### Small bug: an exclusion makes a report of an earlier time slow, or makes it fail
**Input.** Send B's batches up to 16,000. `GET C/wear?until=1800-01-03T01:00:00Z` covers under two
batches, and takes 0.004 s. Exclude 1800-01-03T00:00:00Z to 1980-01-01T00:00:00Z, and ask again.

**Right answer.** 200, in about the same time. README.md says that "an exclusion costs about as much
as a stage, however much it covers", and with a stage over that span it still takes 0.004 s. The
owner accepted that lost batches add time, but all of these come after `until`.

**What it did.** It took 11 s. With batches up to 2,300, it took 1 s, and with batches up to 64,000,
it gave 503 after 30 s. With `as_received=true`, or after a lift, it took 0.003 s at most. With no
batch missing, it took 0.01 s. So it takes a long exclusion over many lost batches.

### For the owner to decide
README.md or NOTES.md names each of these gaps. I tried them, and they could hurt a user.
1. **An admin can never be removed, and the list of people doesn't show their rights.** After I
   added a second admin, `PUT B/people/root` with `owner` got 200, and the list called root an
   owner. `DELETE B/people/root` got 204, and the list was empty. After each, root's old token still
   replaced a table. So an admin who leaves, or whose account is stolen, keeps every bridge.
2. **Changing a stage can turn `incomplete` into `complete`, with no sign.** A stage began an hour
   before the gauge did. Once I moved its start to the first reading, it and the total were
   `complete`, even with `as_received=true`. Removing it completed the total too. You accepted "for
   now" that earlier stages aren't kept, but NOTES.md speaks only of reassigning wear.
3. **A cable's report can pass 30 s for good.** With B's batches up to 64,000 (560 million
   readings), it gets 503, and excluding nearly all of them doesn't help. The page that begins with
   B gets 503 too, with no `next`, so a reader has to know to pass `?after=B`.
4. **A true overload can be withdrawn while the batch before it is late.** Batch 3 had a 500 kN
   cycle, and came before batch 2. I withdrew it, and batch 2 then arrived. Up to `last_reading_at`,
   the wear was `complete` and a hundredth of what it had been, even with `as_received=true`. Only
   `withdrawn_batches` and the record show it, until the gauge sends batch 4.
5. **A replaced gauge's unsent readings can never be added.** Once the new gauge had taken number 2,
   the old one's batch 2 got 409 under that number and the next. Its 190 kN cycle is never counted,
   though the wear is `incomplete`.

### What I tried, and found right
- **Long histories.** With 330 million readings and none missing, a report, a page of readings, a
  withdrawal and a refused removal each took under 0.02 s. It also took batches and gave reports
  with `STET_MEMORY=128M`.
- **Faulty gauges.** Full-range noise, stuck and square signals, and a million swings that never
  pair were all saved, and reported in under 0.03 s.
- **The widest page.** Fifty cables with 500 stages and 200 rows, for up to 12 readers at once. With
  24 or 40, the library held a few off with 429 or 503.
- **Writes that fail.** Under a limit on file size, batches got 507 and reports still worked.
  Writing went on once the limit was raised. After that and a kill, and after three SIGTERMs among
  24 senders, just the acknowledged batches were there.
- **An upgrade.** I built the release before exclusions, sent it 126 million readings and killed it.
  I then killed this one five times as it started on that data. Every figure stayed the same.
- **Races and repeats.** 300 times, a removal raced with a first batch, a new key, adding the cable
  again and a report. A repeated removal with an `idempotency-key` spares the new cable.
- **Accounts and input.** Fifty odd names, 250 replacements of a key, the password after ten
  minutes, numbers with exponents, repeated fields, indented batches, odd queries and a 501st
  exclusion. README.md's way of copying a cable's readings to a new one gave the right report.
