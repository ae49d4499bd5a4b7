# Bridge Cable Fatigue Tally

An HTTP service that counts load cycles in bridge cables by the rainflow method, and totals the wear
caused during each stage of replacement work. Gauges send numbered batches of tension readings, in
any order. Engineers supply the endurance tables and the stages. The contractor and the owner read
the wear. NOTES.md has the rules that hold where the spec is silent.

## Running it

    stet build
    ADMIN_NAME=root ADMIN_PASSWORD='a long password' tmp/main

It listens on `HOST` and `PORT` (127.0.0.1:8080), and saves its data in the folder `DATA` (data/).
`ADMIN_PASSWORD` is only the admin's first password, and a restart never brings it back. But a new
`ADMIN_NAME` adds another admin, so give that one a password of its own.

This adds a cable, sends it a batch and reads its wear:

```sh
api=127.0.0.1:8080
field() { python3 -c "import json, sys; print(json.load(sys.stdin)['$1'])"; }
token=$(curl -s $api/login --json '{"name": "root", "password": "a long password"}' | field token)
me="Authorization: Bearer $token"
bridge=$api/bridges/$(curl -s $api/bridges -H "$me" --json '{"name": "Narrows"}' | field id)

curl -s $bridge/cables -H "$me" --json '{"name": "N12", "max_gap_ms": 1000, "endurance": {
  "harmless_up_to_kn": 5,
  "rows": [{"range_kn": 50, "cycles": 1000000}, {"range_kn": 200, "cycles": 10000}]}}'
curl -s -X PUT $bridge/stages/unload-N11 -H "$me" --json '{"starts_at": "2026-11-02T08:00:01Z"}'
key=$(curl -s $bridge/cables/N12/gauge-key -H "$me" --json '{}' | field key)

curl -s -X PUT $bridge/cables/N12/batches/1 -H "Authorization: Bearer $key" --json '{"readings": [
  {"at": "2026-11-02T08:00:00Z", "kn": 3000}, {"at": "2026-11-02T08:00:01Z", "kn": 3040.5},
  {"at": "2026-11-02T08:00:02Z", "kn": 3010}, {"at": "2026-11-02T08:00:03Z", "kn": 3150}]}'
curl -s "$bridge/cables/N12/wear?until=2026-11-02T08:00:03Z" -H "$me"
```

`stet test --scripts` runs the tests, apart from one that takes minutes. After `stet build`, run that
one with an empty folder as its `DATA`:

    DATA=tmp/slow PROGRAM=tmp/main URL=http://127.0.0.1:8080 stet run slow/bridge_report.stet

## Routes

`B` is `/bridges/ID`, and `C` is `B/cables/NAME`. Cables and stages are named with up to 64 letters,
digits, `-` and `_`. Times are RFC 3339. Tensions are in kN, with at most one decimal place, within
±100,000. A refusal is `{"error": CODE, "message": TEXT}`.

| Route | Who | What |
|-|-|-|
| `POST /join`, `POST /login` | anyone | Send `name` and `password`, and get a bearer `token`, which `POST /logout` ends. The name can't be an email address |
| `POST /password` | anyone signed in | Send `password` and a different `new_password`, and get a new `token`. All earlier tokens end |
| `POST /bridges` | the admin | Adds a bridge, with a `name` |
| `GET /bridges` | anyone signed in | The bridges that they work on |
| `PUT`, `DELETE B/people/NAME` | engineers | Gives an account a `role`: `engineer`, `contractor` or `owner` |
| `POST B/cables` | engineers | Adds a cable, up to 1,000 |
| `PUT C/endurance` | engineers | Replaces its table, of up to 200 rows, which rates its whole history anew |
| `PUT`, `DELETE B/stages/NAME` | engineers | Sets `starts_at`, and `ends_at` once it's known. Up to 500 stages, which can't overlap |
| `POST`, `DELETE C/gauge-key` | engineers | Replaces or revokes the gauge's `key`. Ten minutes after login, `POST` needs `password` |
| `PUT C/batches/NUMBER` | the cable's gauge | Saves 1 to 10,000 `readings` |
| `POST C/withdrawals` | engineers | Withdraws the stray `batch`, for a `reason` of up to 500 characters |
| `GET C/withdrawals/ID` | the bridge's people | A withdrawal's record, with the batch's `readings` |
| `GET B/people`, `B/stages`, `B/cables`, `C` | the bridge's people | What's set up |
| `GET C/wear` | the bridge's people | The cable's wear up to `?until=`, or up to now |
| `GET B/wear` | the bridge's people | The same for each cable, `?limit=` at a time (10, up to 50), or fewer if they take over 10 s. Until `next` is null, pass it as `?after=` |
| `GET /healthz` | anyone | Whether the server is up |

**Batches** are numbered from 1, in the order of their readings' times. A new one gets 201, and an
exact repeat gets 200. One that reuses a number, or is out of order with its neighbors, gets 409. A
reading over five minutes in the future gets 400. A replacement gauge goes on from the cable's
`last_batch`.

**A stray** is a cable's highest batch, if its number is above 1 and the number just below it is
missing. A mislabeled one makes the gauge's later batches out of order, until an engineer withdraws
it. The cable is then as if it had never arrived: its number is free, and the gauge can send its
readings under the right one, along with the batches that were refused. Any other saved batch gets
409 `not_stray`. So **a run of consecutive wrong numbers can't be withdrawn**, and nor can a
mislabeled batch once the next number up is saved.

A withdrawal leaves a record that never changes, with its `id`, `batch`, `reason`, `by` and `at`. A
report's `withdrawn_batches` counts the cable's records, whatever `until` is, and their ids go from
1 to that number. They don't make the wear incomplete.

**When someone leaves, engineers have to replace each gauge key that the person knew.** A key goes
on working when whoever made it loses their role or changes their password. So do the same after an
engineer's password has leaked, and check the bridge's people.

**`wear`** is the fraction of the cable's life that's used, by Miner's rule: a cycle that can be
endured n times costs 1/n, and an unfinished one costs half that. A report has it for the cable, for
each of the `stages` that has begun, and as `wear_outside_stages`. It also has `cycles_by_size`, and
the first 100 ranges of `missing_batches`.

**`status`** is `complete` or `incomplete`, for the cable and for each stage. `incomplete_because`
lists why:
- `unmonitored_time`: some time isn't between two successive readings that are at most `max_gap_ms`
  apart. That includes the time since the latest reading, so a cable's total up to now is nearly
  always incomplete. To leave that time out, pass its `last_reading_at` as `until`.
- `missing_batch`: an earlier batch hasn't arrived.
- `cycles_beyond_table`: a cycle was larger than the table's last row.

## What's proved, and what's tested

src/timeline.stet says what a cable's figures have to be, in terms of one plain list of its saved
readings. The proofs compare the server with that.

Proved of every report:
- The wear and cycles of the cable and of each stage, the counts by size, the unmonitored time, the
  missing batches, the last reading's time and each reason for `incomplete` are just what the saved
  readings come to. Each reading is counted once and in order, whichever summaries were saved, and
  wherever a stage cuts a batch.
- With no batch missing, the same readings give the same cycles however they were split, and
  whichever batch came first. No cycle spans a missing batch.
- If a figure is `complete`, every moment that it covers is between two successive readings that are
  at most `max_gap_ms` apart, with no batch missing between them.
- Half a cycle never costs less than the table says. Within the table, rounding adds less than
  10⁻¹⁸ of a life to it.
- No stage's wear is negative, nor is the wear outside stages, and they add up to the cable's.

Proved of the saved data, for every route:
- No saved batch is changed. One is removed only if it's a stray, and the same change then saves
  all of it in the cable's next record. No record is added otherwise.
- No record or summary is changed or removed.
- Only a cable's gauge adds a batch or a summary. Only a bridge's engineers withdraw a batch, or
  change its people, cables, keys and stages.
- No cable is removed, and its `max_gap_ms` never changes.
- A cable's batches are numbered in the order of their times.
- Each summary is of just its block's batches, and none of those is missing.
- A bridge's stages never overlap.
- A bridge's name, tables, stages, readings and records are opened only for its people, the admin
  or one of its gauges, or by a rule on the saved data that answers only yes or no.

It's also proved that a well-formed batch from its gauge is taken with the times and tensions that
were sent, unless it contradicts a saved one, and that a repeat changes nothing. Setting or removing
a stage is proved to leave the schedule's others.

Withdrawing a batch is proved to succeed just when it's a stray, and otherwise to change nothing. It
leaves the cable exactly the readings of its other batches, and every report is then proved of
those. A record is shown with each of its readings' times and tensions, and `withdrawn_batches` is
the number of the cable's records.

Where the proofs stop:
- They trust the library's sign-in and store, and are about requests that finish. They don't rule
  out a panic or a timeout.
- The order of batches and the truth of summaries are proved from an empty server onward, and a
  report's proof rests on them. Nothing reads the rows of an earlier release, or of a restored
  backup, to check them again.
- They take who is an engineer, a bridge's person or a gauge from `role_of` and `is_gauge` in
  src/state.stet, which are only tested.
- They end at the record that a reply is made from, before its numbers become decimals and JSON.

Checked at run time, on every change: the first five points about the saved data, and that only
the admin adds a bridge, which isn't proved.

Only tested:
- That the counting is rainflow: against the steps and the worked example in ASTM E1049. Whole
  reports are also compared with a plain model that uses those steps, with batches in random orders.
- That a route passes on the cable, the stages, the batch number and the `until` that were asked
  for, and reads and writes its JSON rightly. The same goes for paging, `last_batch`, refusing a
  malformed batch, and accepting and saving a fair change to the cables, stages or people.
- That an engineer's request to withdraw is passed on unless its reason is bad, and that a record
  has the right reason, engineer and time.
- That acknowledged batches and withdrawals survive crashes, disk faults and races, and that data
  from the release before withdrawals still opens.
- Everything about changing a password: that the old one and its tokens end, even after a race or
  a restart, that roles and gauge keys stay, and that guesses are slowed.
- That each route keeps bridges and roles apart, and that no reply or refusal tells another bridge's
  engineer of a cable, a stage or a batch. Only these tests keep a bridge's list of people, its
  cables' names and their `last_batch` private.
- That whoever can join can be given a role.
- How long a report takes, and that a bridge's pages come in time if each cable's report does.

On four cores, a cable with 20 million readings was reported in 0.5 s with 20 stages, and in 2 s
with 500. If they were all noise from a faulty gauge, it took 1 s and 3 s. With every eighth batch
missing, it took 2 s even with no stages. Noise and missing batches cost time in proportion to the
length of the history that has them, and a cable's report is cut off at 30 s.
