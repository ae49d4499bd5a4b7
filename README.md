# Bridge Cable Fatigue Tally

An HTTP service that counts load cycles in bridge cables by the rainflow method, and totals the wear
caused during each stage of replacement work. Gauges send numbered batches of tension readings, in
any order. Engineers supply the endurance tables and the stages, and exclude false readings. The
contractor and the owner read the wear. NOTES.md has the rules that hold where the spec is silent.

## Running it

    stet build
    ADMIN_NAME=root ADMIN_PASSWORD='a long password' tmp/main

It listens on `HOST` and `PORT` (127.0.0.1:8080), and saves its data in the folder `DATA` (data/).
`ADMIN_PASSWORD` is only the admin's first password, and a restart never brings it back. But a new
`ADMIN_NAME` adds another admin, so give that one a password of its own.

Every admin is an engineer on every bridge. To end that, start the server with `RETIRE_ADMIN=NAME`.
That makes them an ordinary account for good, with only the roles that an engineer gave them. It
happens after any new `ADMIN_NAME` is added, so one start can replace the only admin:

    ADMIN_NAME=second ADMIN_PASSWORD='another long one' RETIRE_ADMIN=root tmp/main

Naming an ordinary account changes nothing. Given an unknown name or the only admin, the server says
why and doesn't start.

The first start on data from a release before exclusions reads the saved readings once, before it
listens. That took 1 s for 40 million. Going back to any earlier release needs a backup.

This adds a cable, sends it a batch and reads its wear:

```sh
api=127.0.0.1:8080
field() { python3 -c "import json, sys; print(json.load(sys.stdin)['$1'])"; }
token=$(curl -s $api/login --json '{"name": "root", "password": "a long password"}' | field token)
me="Authorization: Bearer $token"
bridge=$api/bridges/$(curl -s $api/bridges -H "$me" --json '{"name": "Narrows"}' | field id)

curl -s $bridge/cables -H "$me" --json '{"name": "N12", "max_gap_ms": 2000, "endurance": {
  "harmless_up_to_kn": 5,
  "rows": [{"range_kn": 50, "cycles": 1000000}, {"range_kn": 200, "cycles": 10000}]}}'
curl -s -X PUT $bridge/stages/unload-N11 -H "$me" --json '{"starts_at": "2026-11-02T08:00:01Z"}'
key=$(curl -s $bridge/cables/N12/gauge-key -H "$me" --json '{}' | field key)

curl -s -X PUT $bridge/cables/N12/batches/1 -H "Authorization: Bearer $key" --json '{"readings": [
  {"at": "2026-11-02T08:00:00Z", "kn": 3000}, {"at": "2026-11-02T08:00:01Z", "kn": 3040.5},
  {"at": "2026-11-02T08:00:02Z", "kn": 3010}, {"at": "2026-11-02T08:00:03Z", "kn": 3150}]}'
curl -s "$bridge/cables/N12/wear?until=2026-11-02T08:00:03Z" -H "$me"
```

`stet test --scripts` runs the tests, apart from two that take minutes. After `stet build`, run each
of those with an empty folder as its `DATA`:

    DATA=tmp/slow PROGRAM=tmp/main URL=http://127.0.0.1:8080 stet run slow/bridge_report.stet
    DATA=tmp/slower PROGRAM=tmp/main URL=http://127.0.0.1:8080 stet run slow/slow_cable.stet

## Finding and excluding a false reading

This goes on from the example above. The gauge's connector comes loose for a moment, and it reads 0:

```sh
cable=$bridge/cables/N12
curl -s -X PUT $cable/batches/2 -H "Authorization: Bearer $key" --json '{"readings": [
  {"at": "2026-11-02T08:00:04Z", "kn": 0}, {"at": "2026-11-02T08:00:05Z", "kn": 3120}]}'
report="$cable/wear?until=2026-11-02T08:00:05Z"
```

1. **Notice it.** The wear is `incomplete`, for `cycles_beyond_table`, and `lowest_reading` is 0 kN
   at 08:00:04. Check `highest_reading` too.
   ```sh
   curl -s "$report" -H "$me"
   ```
2. **Look at the readings around it,** to see which are false.
   ```sh
   curl -s "$cable/readings?from=2026-11-02T08:00:02Z&limit=10" -H "$me"
   ```
3. **Exclude them,** and say why. For one reading, give its time as both ends.
   ```sh
   curl -s $cable/exclusions -H "$me" --json '{"reason": "loose connector",
     "from": "2026-11-02T08:00:04Z", "until": "2026-11-02T08:00:04Z"}'
   ```
4. **Read the report again.** It's `complete`, and `excluded_readings` is 1. If its lowest or
   highest reading is still false, go back to step 2. If the readings that are left on either side
   are more than `max_gap_ms` apart, it's incomplete for `unmonitored_time`.
   ```sh
   curl -s "$report" -H "$me"
   ```
5. **The contractor and the owner can check your work,** by the records and the report without them.
   ```sh
   curl -s $cable/exclusions -H "$me"
   curl -s "$report&as_received=true" -H "$me"
   ```
6. **If it was a mistake, lift it** by its `id`. The readings count again, and the record stays.
   ```sh
   curl -s $cable/exclusions/1/lift -H "$me" --json '{"reason": "that one was real"}'
   ```

## Putting a wrong name or `max_gap_ms` right

Neither can be changed, so remove the cable and add it again. **Check both before its gauge starts
sending,** since a cable can only be removed while it has no readings or records. Say that you meant
N14 and 2 s:

```sh
table='"endurance": {"harmless_up_to_kn": 5, "rows": [{"range_kn": 200, "cycles": 10000}]}'
curl -s $bridge/cables -H "$me" --json '{"name": "N41", "max_gap_ms": 2, '"$table}"
```

1. **Remove it.** Its gauge's key ends, and its name and its place among the 1,000 are free.
   ```sh
   curl -s -X DELETE $bridge/cables/N41 -H "$me"
   ```
2. **Add it properly,** with its table. It inherits nothing, even if its name is the same.
   ```sh
   curl -s $bridge/cables -H "$me" --json '{"name": "N14", "max_gap_ms": 2000, '"$table}"
   ```
3. **Make a new key,** and give it to the gauge.
   ```sh
   curl -s $bridge/cables/N14/gauge-key -H "$me" --json '{}'
   ```

A cable that has a saved batch, a withdrawal or an exclusion, even a lifted one, gets 409
`cable_has_history`, because those are never lost. It stays in the bridge's reports and keeps its
name. Revoke its key, and do steps 2 and 3 under a name that's free. Then send the new cable the
batches from number 1, or it will report them as missing, and make any exclusions again. If the
gauge no longer has those batches, the old cable's `readings` route does.

## Paging past a cable whose report is cut off

A page of the bridge's report ends before a cable that isn't done within its 10 s, and that cable
begins the next page. But a cable's report is cut off at 30 s, which a very long history with many
lost batches can reach. The page that begins with it then gets 503, with no `next`.

To go on, find its name in `GET B/cables`, which has the report's order. It's the first name after
the `after` that you sent, or the first of all if you sent none. Pass that name as `?after=`. You
can still read that cable's own report up to an earlier `until`.

## Routes

`B` is `/bridges/ID`, and `C` is `B/cables/NAME`. Cables and stages are named with up to 64 letters,
digits, `-` and `_`. Times are RFC 3339. Tensions are in kN, with at most one decimal place, within
±100,000. A refusal is `{"error": CODE, "message": TEXT}`.

| Route | Who | What |
|-|-|-|
| `POST /join`, `POST /login` | anyone | Send `name` and `password`, and get a bearer `token`, which `POST /logout` ends. The name can't be an email address |
| `POST /password` | anyone signed in | Send `password` and a different `new_password`, and get a new `token`. All earlier tokens end |
| `POST /bridges` | an admin | Adds a bridge, with a `name` |
| `GET /bridges` | anyone signed in | The bridges that they work on |
| `PUT`, `DELETE B/people/NAME` | engineers | Gives an account a `role`: `engineer`, `contractor` or `owner`. Naming an admin gets 409 `is_admin` |
| `GET B/people` | the bridge's people | Everyone who can read the bridge, with their `name` and `role`, and whether they're an `admin` |
| `POST B/cables` | engineers | Adds a cable, up to 1,000 |
| `DELETE C` | engineers | Removes a cable that has no readings or records, and ends its gauge's key |
| `PUT C/endurance` | engineers | Replaces its table, of up to 200 rows, which rates its whole history anew |
| `PUT`, `DELETE B/stages/NAME` | engineers | Sets `starts_at`, and `ends_at` once it's known. Up to 500 stages, which can't overlap |
| `POST`, `DELETE C/gauge-key` | engineers | Replaces or revokes the gauge's `key`. Ten minutes after login, `POST` needs `password` |
| `PUT C/batches/NUMBER` | the cable's gauge | Saves 1 to 10,000 `readings` |
| `POST C/withdrawals` | engineers | Withdraws the stray `batch`, for a `reason` of up to 500 characters |
| `GET C/withdrawals/ID` | the bridge's people | A withdrawal's record, with the batch's `readings` |
| `GET C/readings` | the bridge's people | The saved `readings` in time order, each with `batch`, `at`, `kn` and `excluded`. It starts at or after `?from=`, and gives `?limit=` (100, up to 1,000). Until `next` is null, pass it as `?from=` |
| `POST C/exclusions` | engineers | Excludes the readings from `from` to `until`, both included, for a `reason` of up to 500 characters |
| `POST C/exclusions/ID/lift` | engineers | Makes them count again, for a `reason` |
| `GET C/exclusions` | the bridge's people | All the cable's `exclusions`, by `id` |
| `GET B/changes` | the bridge's people | Up to 100 `changes` to tables and stages, by `id`. Until `next` is null, pass it as `?after=` |
| `GET B/stages`, `B/cables`, `C` | the bridge's people | What's set up |
| `GET C/wear` | the bridge's people | The cable's wear up to `?until=`, or up to now. With `?as_received=true`, it's as if there were no exclusions |
| `GET B/wear` | the bridge's people | The same for each cable, `?limit=` at a time (10, up to 50), or fewer if they take over 10 s. Until `next` is null, pass it as `?after=`, which works even if that cable has been removed |
| `GET /healthz` | anyone | Whether the server is up |

**Batches** are numbered from 1, in the order of their readings' times. A new one gets 201, and an
exact repeat gets 200. One that reuses a number, or is out of order with its neighbors, gets 409. A
reading over five minutes in the future gets 400. A replacement gauge goes on from the cable's
`last_batch`, which can shut out the old gauge's unsent readings.

**A stray** is a cable's highest batch, if its number is above 1 and the number just below it is
missing. A mislabeled one makes the gauge's later batches out of order, until an engineer withdraws
it. The cable is then as if it had never arrived: its number is free, and the gauge can send its
readings under the right one, along with the batches that were refused. Any other saved batch gets
409 `not_stray`. So **a run of consecutive wrong numbers can't be withdrawn**, and nor can a
mislabeled batch once the next number up is saved. The server can't tell a mislabeled batch from an
early one, so **a true batch can be withdrawn while the one before it is late**. Its record shows
that.

A withdrawal leaves a record that never changes, with its `id`, `batch`, `reason`, `by` and `at`. A
report's `withdrawn_batches` counts the cable's records, whatever `until` is, and their ids go from
1 to that number. They don't make the wear incomplete.

**An exclusion** covers any reading in its span, even one that arrives later. The readings stay
saved. Its record has `id`, `from`, `until`, `reason`, `by`, `at` and `lifted`, which is null, or
else the lift's `reason`, `by` and `at`. An `until` that's before `from` or in the future gets 400.
Sharing a moment with an unlifted exclusion gets 409 `exclusions_overlap`, a cable's 501st record
gets 409 `too_many_exclusions`, and a second lift gets 409 `already_lifted`.

A report's figures are as if the gauge had never taken the excluded readings, so cycles are counted
across the gap, unless a batch is missing there. A batch has arrived even if all of it is excluded.
The total and each stage say how many of their saved readings are excluded, as `excluded_readings`,
which alone makes nothing incomplete. Each cable's report says whether it's `as_received`.

**A change to a table or a stage** rates the whole history anew, so it leaves a record that never
changes. That has its `id`, its `kind` (`endurance` or `stage`), the cable's or stage's `name`,
`before`, `after`, `by` and `at`. `before` is null for a new stage, and `after` for a removed one. A
request that's refused or changes nothing saves none, and nor does adding or removing a cable. A
cable's table changes don't prevent its removal, and they outlast it.

Each cable's report has `bridge_changes`, the number of the bridge's records, whatever `until` and
`as_received` are. It makes nothing incomplete. When it has gone up, pass the number that you last
saw as `?after=` to see why. Changes that were made before these records existed have none.

**When someone leaves, engineers have to replace each gauge key that the person knew.** A key goes
on working when whoever made it loses their role, is retired as an admin or changes their password.
So do the same after an engineer's password has leaked, and check the bridge's people.

**`wear`** is the fraction of the cable's life that's used, by Miner's rule: a cycle that can be
endured n times costs 1/n, and an unfinished one costs half that. A report has it for the cable, for
each of the `stages` that has begun, and as `wear_outside_stages`. It also has `cycles_by_size`, and
the first 100 ranges of `missing_batches`. Its `lowest_reading` and `highest_reading` have the `at`
and `kn` of a counted reading, or are null if there's none. The earliest wins a tie.

**`status`** is `complete` or `incomplete`, for the cable and for each stage. `incomplete_because`
lists why:
- `unmonitored_time`: some time isn't between two successive counted readings that are at most
  `max_gap_ms` apart. That includes the time since the latest, so a cable's total up to now is
  nearly always incomplete. To leave that time out, pass its `last_reading_at` as `until`.
- `missing_batch`: an earlier batch hasn't arrived.
- `cycles_beyond_table`: a cycle was larger than the table's last row.

## What's proved, and what's tested

src/timeline.stet says what a cable's figures have to be, in terms of one plain list of its saved
readings. The proofs compare the server with that.

Proved of every report:
- The wear and cycles of the cable and of each stage, the counts by size, the unmonitored time, the
  lowest and highest readings, the last reading's time and each reason for `incomplete` are just
  what the counted readings come to. Those are the saved ones that no unlifted exclusion covers, or
  all of them if it's `as_received`. Each is counted once and in order, whichever summaries were
  saved, and wherever a stage or an exclusion cuts a batch.
- The missing batches, and so the reason `missing_batch`, go by all the saved readings, whatever is
  excluded. Each `excluded_readings` is the number of saved readings that were left out.
- With no batch missing, the same counted readings give the same cycles however they were split,
  whichever batch came first, and whatever was excluded among them. No cycle spans a missing batch,
  even if the readings beside it are excluded.
- If a figure is `complete`, every moment that it covers is between two successive counted readings
  that are at most `max_gap_ms` apart, with no batch missing between them. A moment that's monitored
  with exclusions is monitored without them. But a total only covers the time from the first counted
  reading or the first stage, whichever is earlier, so excluding the first readings can complete it.
- Half a cycle never costs less than the table says. Within the table, rounding adds less than
  10⁻¹⁸ of a life to it.
- No stage's wear is negative, nor is the wear outside stages, and they add up to the cable's.
- `bridge_changes` is the number of the bridge's records of changes.

Proved of the saved data, for every route:
- No saved batch is changed. One is removed only if it's a stray, and the same change then saves
  all of it in the cable's next withdrawal. No withdrawal is added otherwise.
- No withdrawal, exclusion or lift is changed or removed. An exclusion is lifted at most once.
- Whenever a table is replaced, or a stage is added, changed or removed, the bridge's next record is
  saved along with it, with the name and both versions. No such record is changed or removed.
- Only a cable's gauge adds a batch. Only a bridge's engineers withdraw a batch, make or lift an
  exclusion, or change its people, cables, keys and stages.
- A cable's `max_gap_ms` never changes. It's removed only if it has no batch, withdrawal or
  exclusion, and it then has no gauge. Only a cable that exists is given a gauge or an exclusion.
- A cable's batches are numbered in the order of their times.
- To make reports quick, the server saves summaries of blocks of batches, and outlines with a
  block's count of readings and its lowest and highest. Each is true of just its block, in which no
  batch is missing, and never changes.
- A bridge's stages never overlap.
- A bridge's name, tables, stages, readings and records are read only for its people, an admin or
  one of its gauges. Otherwise, the server reads them only to check a change against these rules, or
  to add outlines as it starts.

Proved of each action:
- **Sending a batch.** Once it has passed the checks on its form and its gauge's key, it's saved
  with the times and tensions that were sent, unless it contradicts a saved one. A repeat changes
  nothing.
- **Setting or removing a stage** leaves the other stages as they were.
- **Withdrawing a batch** succeeds just when it's a stray, and otherwise changes nothing. The cable
  is left with exactly the readings of its other batches. The record is shown with each reading's
  time and tension, and `withdrawn_batches` is the number of the cable's withdrawals.
- **Excluding and lifting** are refused just as described above, and then change nothing. Otherwise,
  they only save the record or its lift. A record is shown as it was saved.
- **A page of readings** has the next saved ones in turn, with the right `excluded` and `next`.
- **Removing a cable** succeeds just when the caller is one of the bridge's engineers and the cable
  has no batch, withdrawal or exclusion, unless revoking its key fails. No other cable's settings,
  readings or records change, nor do the stages or the people, and a refusal changes none of the
  bridges' data. What becomes of the gauges' keys is only tested.

Where the proofs stop:
- They trust the library's sign-in and store, and are about requests that finish. They don't rule
  out a panic or a timeout.
- The order of batches and the truth of summaries are proved from an empty server onward, and a
  report's proof rests on them. Nothing reads the rows of an earlier release, or of a restored
  backup, to check them again.
- They take who is an engineer, a bridge's person or a gauge from `role_of` and `is_gauge` in
  src/state.stet, which are only tested.
- They end at the record that a reply is made from, before its numbers become decimals and JSON.

The first six points about the saved data are also checked at run time, on every change. That only
an admin adds a bridge is checked in the same way, but isn't proved.

Only tested:
- That the counting is rainflow: against the steps and the worked example in ASTM E1049. Whole
  reports are also compared with a plain model that uses those steps, with batches in random orders.
- That a route hands the proved code the right cable, table, stages, numbers, times and
  `as_received`, and gets its JSON, its status and its error code right.
- That a well-formed batch from its gauge passes the checks, and that a malformed one doesn't.
- That an engineer's request to withdraw, exclude, lift or remove reaches the proved code, unless
  its reason is bad, and that a record has the right reason, engineer and time.
- That any other valid change to the cables, stages or people is accepted and saved.
- That the list of people matches what each account can do, that an admin's role can't be set or
  removed, and everything about retiring one.
- That a request that's refused or changes nothing saves no record of a change, that a record has
  the right `by` and `at`, and that the list of changes shows each one as it was saved.
- Paging a bridge's report, `last_batch`, and that every exclusion is listed.
- That acknowledged batches, withdrawals, exclusions, lifts and records of changes survive crashes,
  disk faults and races, that data from each earlier release still opens, and that all its blocks
  get outlines.
- That a removed cable's key is revoked and gets 401, while other gauges' keys still work.
- That a removal survives crashes, disk faults and races, and that a bridge's report still works
  when a cable is removed in the middle of it.
- Everything about changing a password: that the same one is refused, that the old one and its
  tokens end, even after a race or a restart, that roles and gauge keys stay, and that guesses are
  slowed.
- That each route keeps bridges and roles apart, and that no reply or refusal tells another bridge's
  engineer of a cable, a stage or a batch. Only these tests keep a bridge's list of people, its
  cables' names and their `last_batch` private.
- That whoever can join can be given a role.
- How long a report takes, that it reads no further past `until` than it needs to, and that a
  bridge's pages come in time if each cable's report does. Only the scripts in slow/ try that with
  real slow cables.

On four cores, a cable with 20 million readings was reported in 0.5 s with 20 stages, and in 2 s
with 500. If they were all noise from a faulty gauge, it took 1 s and 3 s. With every eighth batch
missing, it took 2 s even with no stages. Noise and missing batches cost time in proportion to the
length of the history that has them, and a cable's report is cut off at 30 s. An exclusion costs
about as much as a stage, however much it covers: 499 of them took 2.3 s where 500 stages took
2.5 s, and one that covered nearly all the readings took 0.02 s.
