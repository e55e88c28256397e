# Household Charging Headroom

This HTTP service tells an installer how well a car charger would work in a home, before one is fitted.

The installer leaves a current logger at the house for a few weeks. It reports the load on each
*phase*, which is each separate supply wire. The service then replays every night with each charger
that the installer is considering, and works out how much charging would have fit under the supply's
limit. The installer can compare the chargers, and the homeowner can see on how many nights they would
have had enough energy. One home's settings, chargers and readings are called a *study*.

## Running a study
Build the server and start it:

    stet build
    tmp/main

It listens on `HOST` and `PORT`, which are 127.0.0.1 and 8080 unless you set them, and keeps its data in
the folder `DATA`, which is `data` by default. If it's reached by a name, list that name in `HOSTS`, and
put a proxy in front for TLS. Read [Warnings and limits](#warnings-and-limits) before others use it.

Run the steps below in order, in a second terminal. They need curl 7.82 or later.

**1. Sign up as an installer.** The first two lines are helpers: `call` sends a request with a token,
and `field` picks one text out of a reply.
```sh
call() { token=$1 route=$2; shift 2; curl -s "127.0.0.1:8080$route" -H "Authorization: Bearer $token" "$@"; echo; }
field() { sed "s/.*\"$1\":\"\([^\"]*\)\".*/\1/"; }

installer=$(curl -s 127.0.0.1:8080/join --json '{"name": "ann", "password": "a long password"}' |
  field token)
```

**2. Describe the home.** This one has three phases, which may each carry 25 A, at 230 V between a phase
and neutral. Its logger takes a reading every 900 seconds, and stays for two nights. To keep the example
short, the car is plugged in for just an hour each night, and needs 5 kWh.
```sh
study=/studies/$(call $installer /studies --json '{"name": "12 Elm Road", "time_zone": "Europe/London",
  "phases": 3, "volts": 230, "limit_amps": 25, "interval_seconds": 900, "first_day": "2026-12-01",
  "last_day": "2026-12-03", "plug_in": "23:30", "leave": "00:30", "need_kwh": 5}' | field id)
```

**3. Add each charger that you want to try.** This one draws 6 to 16 A on all three phases. It stops
when there's no room for 6 A, and then can't start again for five minutes.
```sh
call $installer $study/chargers --json '{"name": "11 kW", "phases": [1, 2, 3], "min_amps": 6,
  "max_amps": 16, "restart_delay_seconds": 300}'
```

**4. Give the logger a key, and let it post its readings.** A reading is the load on each phase for the
interval that begins `at`, with null for a phase that wasn't measured. This logger posts the first night
in one batch, and misses the second.
```sh
logger=$(call $installer $study/keys/logger -X POST | field key)
call $logger $study/readings --json '{"readings": [
  {"at": "2026-12-01T23:30:00Z", "amps": [2, 3, 1]},
  {"at": "2026-12-01T23:45:00Z", "amps": [2, 21.5, 1]},
  {"at": "2026-12-02T00:00:00Z", "amps": [2, 15, 1]},
  {"at": "2026-12-02T00:15:00Z", "amps": [2, 3, 1]}]}'
```

**5. Read the reports.**
```sh
call $installer "$study/peaks?minutes=30&count=1"  # 18.25 A on phase 2, from 23:45 to 00:15
call $installer $study/comparison                  # 7.245 kWh, with one interruption
call $installer $study/nights                      # the first night is met, and the second is a gap
call $installer $study/nights/2026-12-01           # the charger draws 16, 0, 10 and 16 A
```

**6. Give the homeowner a key to the summary.**
```sh
homeowner=$(call $installer $study/keys/homeowner -X POST | field key)
call $homeowner $study/summary
```
The summary says: "You would have had your 5 kWh on 1 of 2 nights. We can't tell about 1 night with
gaps in the log."

## What the reports tell you
Each night has one of three outcomes. It's a `gap` if any reading is missing, since the log then can't
say what would have happened. Otherwise it's `met` if the charger would have covered the need, and
`short` if it wouldn't. An *interruption* is a stop because the house left the charger too little room.

- **The peaks** show the installer how close the house alone comes to its limit, by day or night. For
  each phase, they are the `count` stretches of so many `minutes` that have the highest average load.
- **The comparison** shows which charger suits the home. For each one, it counts the nights that were
  met, short and gaps, and gives the total energy, the energy of the worst night and the number of
  interruptions. Those last three leave out the nights with gaps.
- **The list of nights** shows which nights went badly. It has each charger's outcome, energy and
  interruptions for each night, and how many readings were missing.
- **A single night** shows why. It adds the house's load and each charger's current in every interval.
- **The summary** tells the homeowner, in plain words for each charger, on how many nights they would
  have had enough. They can try another need by adding `?need_kwh=`.

## Adding the household's car
Without a car, a charger takes all that fits, all night. If you describe the car, charging stops when
its battery is full, and what's left after the day's driving carries over to the next night. Each charger
is replayed with its own copy of the battery.
```sh
call $installer $study/car -X PUT --json '{"battery_kwh": 40, "start_kwh": 36,
  "efficiency_percent": 90, "phases": 3, "max_amps": 16, "driving_kwh": [5, 5, 5, 5, 8, 30, 4]}'
call $installer $study/nights/2026-12-01  # from 36 to 40 kWh with 4.445 at the wall, full at 00:15
```

| Field | What it is |
|-|-|
| `battery_kwh` | The battery's size, which is above 0 and up to 1,000 |
| `start_kwh` | The charge before the first night, from 0 to `battery_kwh` |
| `efficiency_percent` | How much of the wall's energy reaches the battery, as a whole number from 50 to 100 |
| `phases` | How many phases it can use, from 1 to 3. If the charger has more, it uses those listed first |
| `max_amps` | Its highest current, above 0 and up to 1,000. A charger with a higher minimum never charges it |
| `driving_kwh` | What each day's driving takes, as seven amounts from 0 to 1,000, Monday first |

Amounts have up to three decimals. With a car, a night without gaps is met if the car leaves with enough
for the next day's driving, and the reports say more:
- Both night reports gain `arrive_kwh`, `leave_kwh`, `need_kwh` and `full_at`. The last is the end of the
  interval in which the battery filled, the night's start if it arrived full, or else null.
- The comparison gains `nights_full`, which counts the nights on which the car left full, and
  `shortfall_kwh`, the total that the short nights lacked. Nights with gaps add nothing to either.
- The comparison's `worst_night_kwh` leaves out the nights on which the car left full, since those say
  nothing of what more the charger could give. It's null if every night was full or a gap, and
  `nights_full` tells you whether any were full.
- The summary shows none of the car's figures, and its `need_kwh` is null. With `?need_kwh=`, the study
  is replayed with that amount as every day's driving.
- If one of a charger's short nights comes after a gap, its verdict in the summary ends with "A gap can
  also make a later night look short." That goes for `?need_kwh=` too.

### When the logger drops out
A *dropout* is a missing reading on a phase that the car charges on. The log can't say what the charger
did then, but the battery still has to be carried to the next night. So the replay is cautious:
- **The car pauses.** It takes nothing while a reading is missing, nor for one restart delay from any
  missing reading at which the charger could have stopped. That's usually the last one. With a delay of
  5 minutes, and the readings from 18:10:00 to 18:11:50 lost, the pause ends at 18:16:50. There's no
  delay if the charger can't have stopped, as when only the night's first reading is lost.
- **It then follows the charger's worst course.** A *course* is one way that the charger could really
  have gone on and off, for some values of the missing readings. The worst is the one that offers the
  least energy outside the pauses, over the whole night, as if the battery never filled.

The night is still a gap, but what the car takes in it carries over to the next night.

## Routes
Bodies are JSON, and every field in the examples is required. A 400 names the `field` that's wrong.

| Route | What it does |
|-|-|
| `POST /join`, `/login`, `/logout`; `DELETE /me` | Manages an installer's account. Deleting it deletes its studies |
| `POST`, `GET /studies` | Creates a study, or lists up to `?limit=` of them. Pass a page's `next` as `?from=` |
| `GET`, `PATCH`, `DELETE /studies/:id` | Shows a study's settings with its first and last reading, changes them, or deletes it |
| `POST`, `GET /studies/:id/chargers`; `DELETE …/chargers/:charger_id` | Adds, lists or removes its chargers |
| `PUT`, `GET`, `DELETE /studies/:id/car` | Sets, shows or removes its one car. The last two give 404 if there's none |
| `POST`, `DELETE /studies/:id/keys/logger` or `…/keys/homeowner` | Issues or revokes a key |
| `POST /studies/:id/readings` | Saves a batch of readings. **The logger's key works here** |
| `GET /studies/:id/peaks?minutes=15&count=3` | Reports the peaks |
| `GET /studies/:id/comparison` | Reports the comparison |
| `GET /studies/:id/nights` | Lists the nights |
| `GET /studies/:id/nights/:date` | Reports a single night |
| `GET /studies/:id/summary` | Reports the summary. **The homeowner's key works here** |
| `GET /healthz` | Says whether the server is up |

NOTES.md has the finer rules, such as what happens when the clocks change.

## Warnings and limits
### When you read a report
- **A false spike can't be removed.** Of two readings for the same time, the higher is kept. So one from
  a faulty logger or a stolen key stays in the reports until you delete the study.
- **A logger that averages can hide short surges,** since a reading stands for its whole interval.
- **A gap can hide a peak, or understate it,** since a missing reading counts as 0 A in the average. So
  40 A, a gap and 40 A rank below three readings of 30 A. Each peak says how many readings it lacks.
- **After a dropout, a car's `amps` show one possible course, and not what surely happened.** The real
  charger may have been off where they show a current, or running where they show none. The night's
  figures are those of the `amps` shown, so its interruptions and `full_at` can move either way once the
  readings are posted. But the charge that the car leaves with is never overstated.
- **With a car, a gap can make a later night look short,** and add to the shortfall.

### Accounts and keys
- **A password can't be changed, and another session can't be ended.** Logging out ends only your own.
  The only way to shut a thief out is to delete the account, with all of its studies.
- **Keys don't expire, and issuing one needs no password.** One that's issued with a stolen session works
  until you replace or revoke it.
- **Deleted data can stay in the server's files** for about a day.

### If you run the server
- **Sign-up is open.** Anyone who can reach the server can make an account, and each limit on data is for
  one account. So many accounts can fill the server, at about 20 MB of memory each, and nobody can then
  add a study or a charger. A full server can also refuse existing studies' reports and readings, logins
  and deletions, with 503 or 507.
- **A flood of any requests can slow the server.** When it's busy, a report on a very large study can get
  429 or 503, or 507 if memory is short, and can be asked for again.
- **A scattered batch may have to be sent again.** Readings are stored in *blocks* of 600 intervals, and a
  batch whose readings fall in over 16 blocks is *scattered*. Those are slow to save, so they're saved
  one at a time, and any that come meanwhile get 429 at once and save nothing. A crowd of them therefore
  holds up another logger no longer than as many ordinary batches do, allowing for noise.
- **A flood of sparse batches can keep a logger waiting.** A batch of up to 16 blocks is never put off,
  because a logger must be able to fill in its dropouts. So thousands of such batches at once, each
  spread thinly over its blocks, can keep another logger waiting for about ten seconds.

### Sizes
- A study covers 2 to 366 days and at most 4 million intervals, and its interval has to divide 900
  seconds. It has up to 20 chargers.
- A batch has up to 2,000 readings.
- A report has up to 10 peaks for each phase, over a window of up to a day.
- An installer has up to 1,000 studies, which are listed 1 to 200 to a page. They share room for 60
  million readings, or fewer if the readings are scattered.

## What is proved and what is only tested
`stet prove` shows that the rules below hold for every input, and `stet test --scripts` runs the tests.
The proofs cover the calls that return, and take the word of Stet's store that it keeps what it's given.

### Proved
**Readings aren't lost or made up.** Once a batch has been parsed, it passes its checks exactly when each
reading begins an interval in the study's days, is at most 5 minutes ahead of the server's clock, and has
an entry for each phase. Otherwise none of it is saved, and the store can also refuse a good batch for
lack of room. The highest reading for each time and phase is kept, what was never posted stays missing,
and no other study's readings change. Readings are read back just as they were saved.

No route or background job loses or lowers a reading while its study exists, or changes a study's phases
or interval. Removing a deleted study's readings doesn't stop until they're all gone. These rules are
also checked on every change.

**A replayed charger keeps to the supply's limit.** It only runs when each phase that it uses has a
reading, and it stays within the limit on each of them separately. It's either off or between its minimum
and its maximum current, and it waits out its restart delay. That holds with any car, and on nights with
gaps. Without a car, it takes all that fits the rest of the time.

**The figures are those of the replay.** Every night is replayed with every charger, beside just the
readings that were saved for it, and its energy and interruptions are exactly what that replay gives. A
night is a gap exactly when a reading is missing on any phase. Otherwise it's met exactly when the energy
covers the need, or with a car, when the car leaves with its need. A night that's replayed alone comes
out the same as in the whole study.

A charger's totals count each of its nights once. Their energy, interruptions, full nights and shortfall
come from just the nights without gaps. The worst night is the lowest of those, apart from any on which a
car left full. The totals also say correctly whether one of a car's short nights follows a gap.

**A peak is found wherever it begins.** The search runs from the first reading to the last, and counts a
missing one as 0 A. No window there has a higher average than the first peak. Each later peak is the
highest that doesn't overlap the earlier ones, and a tie goes to the earliest. A peak's average is
rounded up to a milliamp, and its highest reading and its count of missing ones are exact.

**A car's battery adds up.** It never holds less than nothing or more than its size. In a night it gains
just `energy_kwh` times the efficiency, rounded down, and a night that fills it takes the fewest
watt-hours that do. Between nights it loses just the next day's driving, or all that it had. The car
never takes more than its own maximum current, and takes nothing in a dropout or once it's full.

**A dropout never overstates a car's charge.** Until it's full, a car takes nothing in a pause, and
otherwise takes all that fits in a course that the log allows. No such course offers less outside the
pauses. So before the night's first dropout, it takes all that fits except during a restart delay, and
with no delay, that holds all night. Posting a missing reading never lowers the charge that the car
leaves with, on that night or a later one, so a night that's met stays met.

**Looking up a study keeps outsiders out.** The lookup that a study's routes use lets in its installer,
or the one key that the route allows while that installer's account exists, and nobody else. No key
passes for another study's or another holder's. Another installer, or another key, gets the same refusal
as if there were no such study.

### Checked on every change, but not proved
The server refuses to save a change that would break one of these:
- Only its installer changes a study, and only its installer or its logger adds readings.
- A reading lies within its study's days and phases, and no change of the days or the time zone leaves
  one out.
- Deleting a study starts the removal of its readings, and a new study inherits none.
- An installer stays within 1,000 studies, and within their room for readings.

### Only tested
- Days and nights begin and end at the right moments, through time zones and changes of the clocks, and
  a night is only counted once it's over.
- Requests are parsed correctly, signing in works, and a key ends when it's replaced or revoked.
- Each route passes the right caller, settings, car and window to the proved code, and puts each result
  under the right charger, phase and time in its reply. The summary has none of the car's figures.
- After a dropout, some values of the missing readings really lead to the course that's shown, and to a
  stop at the start of each pause's delay. Every pattern of room, no room and no reading is tried on a
  night of eight intervals.
- The summary's verdicts are worded correctly. They're tried on every order of up to five nights.
- A logger waits no longer beside thousands of scattered batches than beside as many ordinary ones.

The tests also compare every report with a slow, plain model, from request to reply. They do that on
random homes with one to three phases, with and without a car, and through dropouts and changes of the
clocks. Others break each of the store's rules, check who may use each route, and check that outsiders
can't tell what a house drew. The rest cover crashes, a full disk, callers who act at once, the largest
study, and an installer who runs out of room.
