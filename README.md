# Household Charging Headroom

An HTTP service that records a home's electrical load on each phase, finds its sustained peaks, and
replays each night with candidate car chargers. Installers compare energy and interruptions, and
homeowners see how many nights would have met their needs. NOTES.md has the rules.

## Running it
    stet build
    tmp/main

It listens on `HOST` and `PORT` (127.0.0.1:8080), and keeps its data in the folder `DATA` (data).
If it's reached by a name, list that in `HOSTS`, and put a proxy in front for TLS.

**Operators: sign-up is open.** Anyone who can reach the server can make an account, and each limit on
data is for one account. So many accounts can fill the server, at about 20 MB of memory each, and nobody
can then add a study or a charger. A full server can also refuse existing studies' reports and readings,
logins and deletions, with 503 or 507.

**Installers: a password can't be changed, nor another session ended.** Logging out ends only your own
session. The only way to shut a thief out is to delete the account, with all of its studies.

**A flood of any requests can still slow the server.** Scattered batches, whose readings fall in over 16
blocks of 600 intervals, are saved one at a time, and any that come meanwhile get 429 and can be sent again.
So a crowd of them holds up another logger no longer than as many ordinary batches do, allowing for noise.
A batch of up to 16 blocks is never put off, so thousands of sparse ones at once can keep another logger
waiting for about ten seconds.

## A small study
```sh
call() { curl -s "127.0.0.1:8080$2" -H "Authorization: Bearer $1" ${3+--json} ${3+"$3"}; echo; }
field() { sed "s/.*\"$1\":\"\([^\"]*\)\".*/\1/"; }

# The installer signs up, describes the home, and adds a charger.
installer=$(curl -s 127.0.0.1:8080/join --json '{"name": "ann", "password": "a long password"}' |
  field token)
study=/studies/$(call $installer /studies '{"name": "12 Elm Road", "time_zone": "Europe/London",
  "phases": 3, "volts": 230, "limit_amps": 25, "interval_seconds": 900, "first_day": "2026-12-01",
  "last_day": "2026-12-03", "plug_in": "23:30", "leave": "00:30", "need_kwh": 5}' | field id)
call $installer $study/chargers '{"name": "11 kW", "phases": [1, 2, 3], "min_amps": 6,
  "max_amps": 16, "restart_delay_seconds": 300}'
logger=$(call $installer $study/keys/logger '{}' | field key)
homeowner=$(call $installer $study/keys/homeowner '{}' | field key)

# The logger posts the first night, and misses the second.
call $logger $study/readings '{"readings": [
  {"at": "2026-12-01T23:30:00Z", "amps": [2, 3, 1]},
  {"at": "2026-12-01T23:45:00Z", "amps": [2, 21.5, 1]},
  {"at": "2026-12-02T00:00:00Z", "amps": [2, 15, 1]},
  {"at": "2026-12-02T00:15:00Z", "amps": [2, 3, 1]}]}'

call $installer "$study/peaks?minutes=30&count=1"  # 18.25 A on phase 2, from 23:45 to 00:15
call $installer $study/comparison                  # 7.245 kWh, with one interruption
call $homeowner $study/summary
```
The summary says: "You would have had your 5 kWh on 1 of 2 nights. We can't tell about 1 night with
gaps in the log."

**Installers: a false spike can't be removed.** Of two readings for the same time, the higher is kept.
So one from a faulty logger or a stolen key stays in the reports until you delete the study.

## The household's car
Without a car, a charger takes all that fits, all night. With one, each charger has its own battery,
which stops charging when it's full and carries what's left to the next night.
```sh
curl -s -X PUT "127.0.0.1:8080$study/car" -H "Authorization: Bearer $installer" --json '{
  "battery_kwh": 40, "start_kwh": 36, "efficiency_percent": 90, "phases": 3, "max_amps": 16,
  "driving_kwh": [5, 5, 5, 5, 8, 30, 4]}'
call $installer $study/nights/2026-12-01  # from 36 to 40 kWh with 4.445 at the wall, full at 00:15
```

| Field | What it is |
|-|-|
| `battery_kwh` | Above 0, up to 1,000 |
| `start_kwh` | The charge before the first night, 0 to `battery_kwh` |
| `efficiency_percent` | How much of the wall's energy reaches the battery, a whole number from 50 to 100 |
| `phases` | 1 to 3. If the charger has more, the car uses those that it lists first |
| `max_amps` | Above 0, up to 1,000. If it's below a charger's minimum, that one never charges |
| `driving_kwh` | Seven amounts, Monday first, each 0 to 1,000 |

Amounts have up to three decimals. A night without gaps is then met if the car leaves with enough for
the next day's driving.
- Both night reports gain `arrive_kwh`, `leave_kwh`, `need_kwh` and `full_at`. That's the end of the
  interval in which the battery filled, the night's start if it arrived full, or else null.
- The comparison gains `nights_full`, and `shortfall_kwh`, the total that the short nights lacked.
  Nights with gaps add nothing to either.
- `worst_night_kwh` is the least energy on a night without gaps **on which the car didn't leave full,**
  since a full car says nothing of what more the charger could give. It's null if there's no such night:
  either the charger filled the car on every night without gaps, or there are none. `nights_full` tells which.
- The summary shows none of the car's figures, and its `need_kwh` is null. With `?need_kwh=`, the study
  is replayed with that as every day's driving.
- If any of a charger's short nights comes after a gap night, its verdict ends with "A gap can also make
  a later night look short." That goes for `?need_kwh=` too.

### When the logger drops out
**Installers: a missing reading only pauses the car,** and only if it's on a phase that the car uses.
The log can't say what the charger did, so this is what's shown:
- **The pause.** The car takes nothing while a reading is missing, nor for one restart delay from any
  missing reading at which the charger could have stopped. That's usually the **last** one. With a delay
  of 5 minutes, and the readings from 18:10:00 to 18:11:50 lost, the pause ends at 18:16:50. There's no
  delay if the charger can't have stopped, as when only the night's first reading is lost.
- **The rest of the night.** The car follows one course that the charger could really have taken, for
  some values of the missing readings. It's the one that offers the least energy outside the pauses,
  over the whole night, as if the battery never filled.

**The limit of that rule: after a dropout, `amps` shows one possible course, and not what surely
happened.** The real charger may have been off where it shows a current, or running where it shows none.
The night's figures are those of the `amps` shown, so its interruptions and `full_at` can move either
way once the readings are posted. But the charge that the car leaves with is never overstated.

What the car takes afterwards counts like the rest, and carries over to the next night. The pause isn't
an interruption, but a later stop for lack of room is. The night is still a gap, and adds nothing to the
comparison's energy, worst night or interruptions. Posting a missing reading never lowers the charge
that the car leaves with, on that night or a later one.

## Routes
Bodies are JSON, and every field in the examples is required. `limit_amps` is for each phase, and
`volts` is between a phase and neutral. A reading is the load for the interval that begins `at`,
with null for a phase that wasn't measured. A 400 names the `field` that's wrong.

| Route | What it does |
|-|-|
| `POST /join`, `/login`, `/logout`; `DELETE /me` | An installer's account |
| `POST`, `GET /studies` | Creates a study, or lists them. Pass a page's `next` as `?from=` |
| `GET`, `PATCH`, `DELETE /studies/:id` | A study's settings, and its first and last reading |
| `POST`, `GET /studies/:id/chargers`; `DELETE …/chargers/:charger_id` | Its candidate chargers |
| `PUT`, `GET`, `DELETE /studies/:id/car` | Its one car. The last two give 404 if there's none |
| `POST`, `DELETE /studies/:id/keys/logger` or `…/keys/homeowner` | Issues or revokes a key |
| `POST /studies/:id/readings` | Saves a batch. **The logger's key works here** |
| `GET /studies/:id/peaks?minutes=15&count=3` | Each phase's sustained peaks |
| `GET /studies/:id/comparison` | Each charger's nights met, energy and interruptions |
| `GET /studies/:id/nights` | Each night's outcome: `met`, `short` or `gap` |
| `GET /studies/:id/nights/:date` | One night's load and charging, reading by reading |
| `GET /studies/:id/summary` | Nights met, or with `?need_kwh=` for another need. **The homeowner's key works here** |
| `GET /healthz` | Whether the server is up |

## How it's checked
**Proved about readings:**
- Once a batch has been parsed, it passes its checks exactly when each reading begins an interval in
  the study's days, is at most 5 minutes ahead, and has an entry for each phase. Otherwise none of it
  is saved. The store can still refuse a good batch for lack of room.
- For each time and phase, the store then holds the highest of what it had and what was posted. What
  was never posted stays missing, and no other study's readings change.
- Loads are read back slot for slot, with every missing one still missing. The stretch that's searched
  for peaks runs exactly from the first reading to the last.

**Proved about replays and peaks:**
- Each night is replayed with each charger, beside just the loads that the store holds for it.
- A charger only runs where each phase that it uses has a reading, and stays within the limit on each
  of them separately. With a car, that may be fewer phases than it's wired to.
- It's off, or between its minimum and maximum current, and it stays off for its restart delay.
  Without a car, it takes all that fits at any other time.
- A night's energy and interruptions are those of that replay. The night is a gap exactly when the
  store lacks a reading of any phase. Without a car, it's met exactly when it has no gap and the energy
  covers the need.
- A charger's totals count each of its own nights once, as met, short or a gap. Their energy and
  interruptions are exactly those of the nights without gaps. The worst night is the lowest of those,
  apart from any on which a car left full.
- No window of the saved log has a higher average than the first peak, wherever it begins. Each later
  peak is the highest that doesn't overlap the earlier ones, and a tie goes to the earliest. These
  averages count a missing reading as 0 A, so a real peak can be understated, or missed, in a gap.
- A peak's average is its window's, rounded up to a milliamp. Its highest reading and its count of
  missing ones are exact.

**Proved about a car:**
- It never takes more than its own maximum current. It takes nothing in an interval that lacks a
  reading for one of its phases, or once it's full.
- Until it's full, it takes nothing in a pause, and otherwise all that fits in one course that the log
  allows. No such course offers less outside the pauses.
- So until a reading is missing, it takes all that fits, except during a restart delay. With no delay,
  that holds all night. What's shown keeps to the limit, the minimum and the delay on gap nights too.
- The battery is never below nothing or above its size. In a night it gains just `energy_kwh` times the
  efficiency, rounded down, and a night that fills it takes the fewest watt-hours that do. Between
  nights it loses just the next day's driving, or all that it had.
- A night is met exactly when it has no gap and the car leaves with its need. The full nights and the
  shortfall are exactly those of the nights without gaps.
- Posting a missing reading never lowers the charge that the car leaves with, on that night or a later
  one, so a night that's met stays met. A short night isn't as sure: a gap on an earlier night can make
  it short, and add to the shortfall. A charger's totals say exactly whether a short night follows a gap.

**Proved for every route and job,** and also checked on every change: no reading is lost or lowered
while its study exists, a study's phases and interval never change, and the removal of a deleted
study's readings doesn't end until all are gone.

**Proved about access:** the lookup that a study's routes use lets in its installer, or the key that
the route allows while that installer's account exists, and nobody else. No key passes for another
study's or another holder's. Another installer, or another key, gets the same refusal as if there were
no such study.

**Checked on every change,** which isn't saved otherwise, but not proved:
- Only its installer changes a study, and only its installer or logger adds readings.
- A reading lies within its study's days and phases, and no change of the days or the time zone leaves
  one out.
- Deleting a study starts the removal of its readings, and a new study inherits none.
- An installer stays within 1,000 studies, and their room for readings.

**Where the proofs stop.** They cover calls that return, and take the store's word that it keeps its
rows. These are only tested:
- When a study's days and nights begin and end, with time zones and clock changes, and which nights
  are over.
- Parsing a request, signing in, and the end of a key that's replaced or revoked.
- That each route passes the right caller, settings, car and window to the proved code, and puts each
  result under the right charger, phase and time in its reply.
- That some values of the missing readings really lead to the course that's shown, and to a stop at the
  start of each pause's delay. Every pattern of room, no room and no reading is tried on a night of eight
  intervals.
- That one night asked for alone agrees with the list, and that the summary has none of the car's figures.
- A verdict's wording, which is tried on every order of up to five nights.
- That a logger waits no longer beside thousands of scattered batches than beside as many ordinary ones.

Every report is compared with a plain model, from request to reply, on random homes with one to three
phases, with and without a car, and through dropouts and changes of the clocks. Tests also break each of
the store's rules, and cover who may use each route, that outsiders can't tell what a house drew, crashes,
a full disk, callers who act at once, the largest study, and an installer who runs out of room.
