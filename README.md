# Bridge Cable Fatigue Tally

While one of a bridge's cables is being replaced, its neighbors carry extra load, and wear faster.
This HTTP service tells the contractor and the bridge's owner how much of each cable's life has been
used, and in which stage of the work.

A gauge on each cable sends numbered batches of tension readings, in any order. The service pairs
their peaks and valleys into load cycles by the rainflow method, and rates each cycle by the
engineers' table of how many the cable can endure. If anything may have been missed, it calls the
wear incomplete.

## Reading a cable's wear

Build the server and start it. It listens on 127.0.0.1:8080, and saves its data in data/.

    stet build
    ADMIN_NAME=root ADMIN_PASSWORD='a long password' tmp/main

Run this in another shell, which needs curl and Python. It logs in, and adds a bridge, the cable N12
and a stage of work. Then it sends four readings as N12's gauge, and asks for the wear.

```sh
api=127.0.0.1:8080
field() { python3 -c "import json, sys; print(json.load(sys.stdin)['$1'])"; }
token=$(curl -s $api/login --json '{"name": "root", "password": "a long password"}' | field token)
me="Authorization: Bearer $token"
bridge=$api/bridges/$(curl -s $api/bridges -H "$me" --json '{"name": "Narrows"}' | field id)
cable=$bridge/cables/N12

curl -s $bridge/cables -H "$me" --json '{"name": "N12", "max_gap_ms": 2000, "endurance": {
  "harmless_up_to_kn": 5,
  "rows": [{"range_kn": 50, "cycles": 1000000}, {"range_kn": 200, "cycles": 10000}]}}'
curl -s -X PUT $bridge/stages/unload-N11 -H "$me" --json '{"starts_at": "2026-11-02T08:00:01Z"}'
key=$(curl -s $cable/gauge-key -H "$me" --json '{}' | field key)

curl -s -X PUT $cable/batches/1 -H "Authorization: Bearer $key" --json '{"readings": [
  {"at": "2026-11-02T08:00:00Z", "kn": 3000}, {"at": "2026-11-02T08:00:01Z", "kn": 3040.5},
  {"at": "2026-11-02T08:00:02Z", "kn": 3010}, {"at": "2026-11-02T08:00:03Z", "kn": 3150}]}'
curl -s "$cable/wear?until=2026-11-02T08:00:03Z" -H "$me"
```

The last command prints this report, all on one line:

```json
{
  "cable": "N12", "wear": 0.000051, "status": "complete", "incomplete_because": [], "cycles": 1.5,
  "from": "2026-11-02T08:00:00.000Z", "until": "2026-11-02T08:00:03.000Z",
  "unmonitored_seconds": 0, "excluded_readings": 0, "wear_outside_stages": 5e-7,
  "stages": [{
    "stage": "unload-N11", "wear": 0.0000505, "status": "complete", "incomplete_because": [],
    "cycles": 1, "from": "2026-11-02T08:00:01.000Z", "until": "2026-11-02T08:00:03.000Z",
    "unmonitored_seconds": 0, "excluded_readings": 0
  }],
  "cycles_by_size": [
    {"above_kn": 0.0, "up_to_kn": 5.0, "cycles": 0},
    {"above_kn": 5.0, "up_to_kn": 50.0, "cycles": 1},
    {"above_kn": 50.0, "up_to_kn": 200.0, "cycles": 0.5},
    {"above_kn": 200.0, "cycles": 0}
  ],
  "last_reading_at": "2026-11-02T08:00:03.000Z",
  "lowest_reading": {"at": "2026-11-02T08:00:00.000Z", "kn": 3000.0},
  "highest_reading": {"at": "2026-11-02T08:00:03.000Z", "kn": 3150.0},
  "missing_batches": [], "withdrawn_batches": 0, "bridge_changes": 1, "as_received": false
}
```

### What the figures mean

**There are 1.5 `cycles`.** The dip from 3040.5 to 3010 kN and back is a whole cycle of 30.5 kN. The
rise from 3000 to 3150 kN hasn't come down yet, so it's half a cycle of 150 kN.

**`wear` is the fraction of the cable's life that's used.** By Miner's rule, a cycle that can be
endured n times costs 1/n. Each cycle is rated by the first row of the table that's at least as
large. So the whole cycle costs 1/1,000,000, and the half cycle costs half of 1/10,000. Together
that's 0.000051, or 0.0051% of the cable's life.

**Each stage that has begun has its share.** The first rise, of 40.5 kN, came before the stage, so
its 0.0000005 is `wear_outside_stages`. The other 0.0000505 belongs to the stage.

**The `status` is `complete`,** because nothing was missed between `from` and `until`. The total
begins at the first counted reading or the first stage, whichever is earlier. If the total or a
stage is `incomplete`, then `incomplete_because` gives one or more of these reasons:
- `unmonitored_time` means that some time isn't between two successive counted readings that are at
  most `max_gap_ms` apart. That includes the time since the latest reading, so a total up to now is
  nearly always incomplete. To leave that time out, pass `last_reading_at` as `until`.
- `missing_batch` means that an earlier batch hasn't arrived. `missing_batches` lists the first 100
  ranges of their numbers.
- `cycles_beyond_table` means that a cycle was larger than the table's last row.

`lowest_reading` and `highest_reading` are among the counted readings, and are null if there are
none. The earliest wins a tie. The jobs below explain the other fields.

## Other jobs

### Sending batches

A gauge numbers its batches from 1, in the order of their readings' times. A new batch gets 201, and
an exact repeat gets 200. One that reuses a number gets 409 `number_reused`, and one that's out of
order with its neighbors gets 409 `out_of_order`. A replacement gauge goes on from the cable's
`last_batch`.

### Excluding a false reading

This goes on from the example above. The gauge's connector comes loose for a moment, and it reads 0:

```sh
curl -s -X PUT $cable/batches/2 -H "Authorization: Bearer $key" --json '{"readings": [
  {"at": "2026-11-02T08:00:04Z", "kn": 0}, {"at": "2026-11-02T08:00:05Z", "kn": 3120}]}'
report="$cable/wear?until=2026-11-02T08:00:05Z"
curl -s "$report" -H "$me"
```

The wear is now `incomplete`, for `cycles_beyond_table`, and `lowest_reading` is 0 kN at 08:00:04.
Look at the readings around that time, exclude the false ones, and read the report again:

```sh
curl -s "$cable/readings?from=2026-11-02T08:00:02Z&limit=10" -H "$me"
curl -s $cable/exclusions -H "$me" --json '{"reason": "loose connector",
  "from": "2026-11-02T08:00:04Z", "until": "2026-11-02T08:00:04Z"}'
curl -s "$report" -H "$me"
```

It's `complete` again, and `excluded_readings` is 1. The contractor and the owner can check your
work, by the records and by the report without exclusions. If you made a mistake, lift it:

```sh
curl -s $cable/exclusions -H "$me"
curl -s "$report&as_received=true" -H "$me"
curl -s $cable/exclusions/1/lift -H "$me" --json '{"reason": "that one was real"}'
```

Excluded readings stay saved, but the figures are as if the gauge had never taken them. So cycles
are counted across the gap, and a gap of more than `max_gap_ms` is unmonitored. An exclusion has to
be in the past, can't overlap one that's in force, and can be lifted once.

### Withdrawing a batch that has the wrong number

A batch whose number is too high makes the gauge's later batches out of order. An engineer can
withdraw it if it's a *stray*, which is a cable's highest batch when its number is above 1 and the
number just below it is missing. The cable is then as if it had never arrived, so the gauge can send
its readings under the right number. A report's `withdrawn_batches` counts the records that this
leaves, and their ids go from 1 to that number.

### Changing a table or a stage

Either change rates the whole history anew, so it leaves a record of who made it, when, and what was
there `before` and `after`. A report's `bridge_changes` counts those records. When it has gone up,
pass the number that you last saw to the list of changes, as `?after=`, to see why.

### Putting a wrong name or `max_gap_ms` right

Neither can be changed, so **check both before the cable's gauge starts sending.** Until then, you
can remove the cable, add it again and make a new key. It inherits nothing from the removed one.

A cable that has a batch, a withdrawal or an exclusion, even a lifted one, gets 409
`cable_has_history`, and stays for good. Revoke its key, and add a cable under another name. Send
that one the batches from number 1, which the old cable's `readings` route still has, and make any
exclusions again.

### Managing people

Anyone can join, and an engineer then gives them a role on a bridge. Contractors and owners can only
read. **When someone leaves or their password leaks, replace each gauge key that they knew,** and
check the bridge's people. A key goes on working whatever becomes of its maker's role or password.

Every admin is an engineer on every bridge. A new `ADMIN_NAME` adds one, and `ADMIN_PASSWORD` is
only their first password. `RETIRE_ADMIN` then makes an admin an ordinary account for good. The
server won't start if that name is unknown or is the only admin's, but one start can replace them:

    ADMIN_NAME=second ADMIN_PASSWORD='another long one' RETIRE_ADMIN=root tmp/main

### Deploying and upgrading

The variables `HOST`, `PORT` and `DATA` set the server's address and its folder. It opens the data
of any earlier release, but going back to one needs a backup. The first start on data from before
exclusions reads all the readings before it listens, which took 1 s for 40 million.

## Routes

`B` stands for `/bridges/ID`, and `C` for `B/cables/NAME`. Times are in RFC 3339. A refusal is
`{"error": CODE, "message": TEXT}`. If a page's `next` isn't null, pass it as `?after=` to get the
next page, or as `?from=` for readings.

| Route | Who may call it | What it does |
|-|-|-|
| `POST /join`, `POST /login` | anyone | Takes `name` and `password`, and gives a bearer `token`, which `POST /logout` ends |
| `POST /password` | anyone signed in | Takes `password` and a different `new_password`, ends all earlier tokens, and gives a new `token` |
| `POST /bridges` | an admin | Adds a bridge, with a `name` |
| `GET /bridges` | anyone signed in | Lists the bridges that they work on |
| `PUT`, `DELETE B/people/NAME` | engineers | Sets or removes an account's `role`: `engineer`, `contractor` or `owner`. Naming an admin gets 409 `is_admin` |
| `GET B/people` | the bridge's people | Lists everyone who can read the bridge, with their `name` and `role`, and whether they're an `admin` |
| `POST B/cables` | engineers | Adds a cable, with its `name`, `max_gap_ms` and `endurance` table |
| `DELETE C` | engineers | Removes a cable that has no batch, withdrawal or exclusion |
| `PUT C/endurance` | engineers | Replaces the cable's table |
| `PUT`, `DELETE B/stages/NAME` | engineers | Sets or removes a stage, which has `starts_at`, and `ends_at` once that's known |
| `GET B/stages`, `B/cables`, `C` | the bridge's people | Shows what's set up |
| `GET B/changes` | the bridge's people | Lists the `changes` to tables and stages, 100 to a page, each with `id`, `kind` (`endurance` or `stage`), `name`, `before`, `after`, `by` and `at` |
| `POST`, `DELETE C/gauge-key` | engineers | Replaces or revokes the gauge's `key`. From ten minutes after login, `POST` needs `password` |
| `PUT C/batches/NUMBER` | the cable's gauge | Saves a batch of `readings` |
| `GET C/readings` | the bridge's people | Lists the saved `readings` in time order from `?from=`, each with `batch`, `at`, `kn` and `excluded`. A page has `?limit=` of them (100, up to 1,000) |
| `POST C/withdrawals` | engineers | Withdraws the stray `batch`, for a `reason` |
| `GET C/withdrawals/ID` | the bridge's people | Shows a withdrawal's `id`, `batch`, `reason`, `by`, `at` and `readings` |
| `POST C/exclusions` | engineers | Excludes the readings from `from` to `until`, both included, for a `reason` |
| `POST C/exclusions/ID/lift` | engineers | Makes them count again, for a `reason` |
| `GET C/exclusions` | the bridge's people | Lists all the cable's `exclusions`, each with `id`, `from`, `until`, `reason`, `by`, `at` and `lifted`, which is null or has the last three of those |
| `GET C/wear` | the bridge's people | Reports the cable's wear up to `?until=`, or up to now. With `?as_received=true`, it ignores exclusions |
| `GET B/wear` | the bridge's people | Reports the same for each cable. A page has `?limit=` of them (10, up to 50), and `?after=` may name a removed cable |
| `GET /healthz` | anyone | Says whether the server is up |

## Limits

### Sizes and times
- A bridge has up to 1,000 cables, and up to 500 stages, which can't overlap. Their names have up to
  64 letters, digits, `-` and `_`. An account's name can't be an email address.
- A table has up to 200 rows, and a reason has up to 500 characters.
- A cable has up to 500 exclusions, including lifted ones.
- A batch has 1 to 10,000 readings, each later than the one before. Tensions are in kN, within
  ±100,000, and have at most one decimal place. A reading over five minutes ahead gets 400.
- Times are kept to the microsecond, and finer digits are dropped. A leap second is read as the next
  second, so a batch that has both 23:59:60 and the 00:00:00 after it gets 400.

### What can't be put right, or may mislead
- A run of consecutive wrong numbers can't be withdrawn, and nor can a mislabeled batch once the
  next number up is saved. The gauge has to go on from there, and the skipped numbers stay missing.
- The server can't tell a mislabeled batch from an early one, so a true batch can be withdrawn while
  the one before it is late. The wear may then be too low and still `complete`, even as received.
  Until a later batch arrives, only `withdrawn_batches` and the record show that.
- Once a replacement gauge has taken the next number, the old one's unsent readings are shut out.
- A new table can erase wear. Moving or removing a stage, or excluding a cable's first readings, can
  make a total `complete` by making it begin later. Each of those leaves a record.
- Adding or removing a cable leaves no record, so removing one can hide that it was never monitored.

### Speed and load
On four cores, a cable with 20 million readings was reported in 0.5 s with 20 stages, and in 2 s
with 500. If they were all noise from a faulty gauge, it took 1 s and 3 s. With every eighth batch
missing, it took 2 s even with no stages. An exclusion costs about as much as a stage, however much
it covers.

Noise and missing batches cost time in proportion to the history that has them. A cable's report is
cut off with 503 at 30 s, as happened with 560 million readings and every eighth batch missing.
Excluding them doesn't help, but you can still read that cable up to an earlier `until`.

A page of the bridge's report ends before a cable that isn't done within 10 s, and that cable begins
the next page. If its report is cut off, that page gets 503 and has no `next`. To go on, find the
name that follows your `after` in `GET B/cables`, and pass that as `?after=`.

If dozens of large reports are asked for at once, some may get 429, 503 or 504. While the disk is
full, batches get 507 and reports still work. The server won't start on data that it finds damaged,
or that another server has open.

## What's proved, and what's only tested

`stet prove` checks the proofs. They compare the server with src/timeline.stet, which says what a
cable's figures have to be, in terms of one plain list of its saved readings. The *counted* readings
are the saved ones that no unlifted exclusion covers, or all of them in a report that's as received.

### SPEC.md's three rules are proved
1. **Splitting makes no difference.** With no batch missing, the same counted readings give the same
   cycles however they were split, whichever batch came first, and whatever was excluded among them.
2. **No cycle spans a missing batch,** even if the readings beside it are excluded.
3. **Unmonitored time makes the wear incomplete.** If a figure is `complete`, every moment from its
   `from` to its `until` is between two successive counted readings that are at most `max_gap_ms`
   apart, with no batch missing between them. This says nothing of the time before `from`.

That the counting is the rainflow method is only tested, against the steps and the worked example in
ASTM E1049. Whole reports are also compared with a plain model that uses those steps.

### What else is proved
- **A report's figures** are just what the counted readings come to, each taken once and in order.
  The missing batches go by all the saved readings, and the counts of excluded readings, withdrawals
  and changes are right. Excluding readings never makes a moment monitored.
- **Half a cycle never costs less than the table says,** and within the table, rounding adds less
  than 10⁻¹⁸ to it. Stages never overlap. No stage's wear is negative, nor is the wear outside
  stages, and they add up to the cable's.
- **A batch** that has passed the checks on its form and its key is saved as it was sent, unless it
  contradicts a saved one. A repeat changes nothing. Batches are numbered in the order of their
  times, and a page of readings has the next saved ones in turn.
- **No route changes a saved batch.** Withdrawing one succeeds just when it's a stray, and saves all
  of it in a record. No batch is removed in any other way.
- **No route changes or removes a record,** apart from lifting an exclusion once. None replaces a
  table or changes a stage without saving a record of both versions, and setting or removing a stage
  leaves the others as they were.
- **Excluding and lifting** save nothing but the record or its lift. Once the caller and the reason
  have passed, they're refused just for a span that's backward, in the future or overlapping, a
  501st exclusion, or an id that's unknown or already lifted.
- **A cable's `max_gap_ms` never changes.** Removing a cable succeeds just when the caller is an
  engineer and it has no batch, withdrawal or exclusion, unless revoking its key fails. No other
  cable's settings, readings or records change.
- **Only a cable's gauge adds a batch.** Only a bridge's engineers withdraw, exclude or lift, or
  change its people, cables, keys and stages. Its name, tables, stages, readings and records are
  read only for its people, an admin or one of its gauges, or by the server to check a change or
  upgrade its data.

### Where the proofs stop
- They trust the library's sign-in and store, and are about requests that finish. They don't rule
  out a panic or a timeout.
- A report's proof rests on the order of the batches, and on the saved summaries that make it quick.
  Those are proved right from an empty server onward, but nothing checks the rows of an earlier
  release or a restored backup.
- They take who is an engineer, a bridge's person or a gauge from `role_of` and `is_gauge` in
  src/state/, which are only tested.
- They end at the record that a reply is made from, before its numbers become decimals and JSON.
- That only an admin adds a bridge is checked on every change, but isn't proved.

### What's only tested
- Each route hands the proved code the right cable, table, stages, numbers, times and `as_received`,
  and gets its JSON, its status and its error code right.
- A well-formed batch from its gauge passes the checks, and a malformed one doesn't. An engineer's
  valid request is accepted and saved, and a record has the right reason, engineer and time.
- A request that's refused or changes nothing saves no record of a change. The lists of changes and
  exclusions are whole and true, and `last_batch` and the pages of a bridge's report are right.
- Whatever was acknowledged survives crashes, disk faults and races. Data from each earlier release
  still opens, and all its blocks get outlines.
- A removed cable's key gets 401, other gauges' keys still work, and a bridge's report still works
  when a cable is removed in the middle of it.
- Each route keeps bridges and roles apart, and no reply tells another bridge's engineer of a cable,
  a stage or a batch. Only these tests keep a bridge's list of people, its cables' names and their
  `last_batch` private.
- Accounts work as described. That covers joining, changing a password, slowing guesses, the list of
  people, and adding and retiring admins.
- A report is quick, and reads no further past `until` than it needs to. A bridge's pages come in
  time if each cable's report does, but only the scripts in slow/ try that with real slow cables.

`stet test --scripts` runs all the tests but those two, which take minutes. After
`stet build`, run each of them with an empty folder as its `DATA`:

    DATA=tmp/slow PROGRAM=tmp/main URL=http://127.0.0.1:8080 stet run slow/bridge_report.stet
    DATA=tmp/slower PROGRAM=tmp/main URL=http://127.0.0.1:8080 stet run slow/slow_cable.stet

NOTES.md lists the rules that must always hold, and AGENTS.md says where things are in the code.
