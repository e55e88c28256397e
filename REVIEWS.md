# Reviews

## 2027-01-08, after "Carry on charging after a dropout"

### Bug: one lost reading can still end a car's charging for the night
**Input.** A study in UTC with 1 phase, 230 V, a limit of 25 A and intervals of 10 seconds, from
Thursday 2026-12-03 to 2026-12-05, with `plug_in` 18:00 and `leave` 07:00. The charger has phases [1],
6 to 16 A and a delay of 300 seconds. The car is `{"battery_kwh": 80, "start_kwh": 5,
"efficiency_percent": 100, "phases": 1, "max_amps": 16, "driving_kwh": [5, 5, 5, 5, 8, 60, 4]}`.
Every reading of both nights is 2 A, except that on Thursday's:
- the reading at 18:10:00 is missing, and
- from 18:12:00 on, a heater takes the house to 22 A for the first 30 seconds of every 4 minutes.

| The reading at 18:10:00 | Thursday's `energy_kwh` | Friday's `leave_kwh` | Friday, which needs 60 |
|-|-|-|-|
| **Missing** | **0.613** | **47.840** | **short** |
| Posted as 0, 2 or 19 A | 18.393 to 18.400 | 63.233 to 63.240 | met |
| Posted as 19.001, 24 or 1,000 A | 18.154 | 62.994 | met |

**The right answer.** Charging picks up on Thursday, and Friday is met. The ticket says that it "picks
up again that same night once the readings are back", for "every dropout", and README.md says so too.
Rule 9 allows it, since the car gets over 18 kWh whether or not the lost reading stopped the charger.

**What the program did.** The car takes nothing from 18:10 to 07:00, with no interruptions shown. The
comparison has a `shortfall_kwh` of 12.16, and the summary says "0 of 2 nights". That's the result that
the ticket was filed about. NOTES.md names it as a cost in its open question, and README.md says that
picking up "can be later", but the owner hasn't accepted it. A minute of load in every 10 does the same
to a charger with a delay of 12 minutes: 0.613 kWh, against at least 19.258.

**A short form.** Take the ticket's study and car, with `plug_in` 22:00, a delay of 1,800 seconds, and
[2, null, 24, 2, 24, 2, 24, 2] A on Thursday's phase 1. That gives `amps` [16, 0, 0, 0, 0, 0, 0, 0] and
2.76 kWh. With the null posted as 2, 19 or 24 A, the charger restarts, and gives 8.28, 6.555 or 8.28.

### For the owner to decide
1. **Should a night that's short only because of an earlier gap say so?** In the ticket's case 3, the
   homeowner reads "1 of 3 nights. We can't tell about 1 night", so one night seems sure to have failed.
   Posting the two lost readings as 2 A makes it "3 of 3". The ticket asks for `short`, but no report
   marks the doubt.
2. **Should a gap night without a car be as cautious as one with a car?** With the ticket's study, a
   delay of 1,800 seconds and no readings at 23:15 or 23:30, it shows 5.52 kWh without a car and 2.76
   with one. Posting them as 19 and 24 A on phase 1 lowers the 5.52 to 3.795. No total counts that night
   while it's a gap.
3. **May the homeowner's key learn the car's charge?** The summary has none of the car's figures, but
   trying values of `?need_kwh=` finds what it leaves with, and so its size if it fills. With a battery
   of 41.234 kWh, a night is met at 41.234 and not at 41.235.

### What was tried, with no other bug found
- 600 random studies against a model written for this review, through all five reports. They had one to
  three phases, cars and none, delays, dropouts, repeated and shuffled readings, and changes of the clocks.
- 1,386 choices of days and hours around odd dates, such as Samoa's skipped day and Newfoundland's
  changes at 00:01. None failed, and no nights overlapped.
- Odd times, numbers, names, patches and queries, and asking for a key twice with one idempotency key.
- A study's routes as a stranger, another installer, and each key of this study and of another. Logging
  out, and signing up under a deleted account's name.
- Three loggers on one study, with the server killed three times. Every acknowledged reading was kept.
- The largest study, with 20 chargers and a dropout every 50 seconds. Each report took under 1.5 s.
  Asking for 24 of the longest nights at once didn't hold up another installer's readings.
- 1,000 studies with both keys each: the limit, paging, and removing them all with the account.

## 2027-01-08, a second look: storage, memory and crowds
The program hasn't changed since the review above, so its bug and its questions are still open.

### Bug: a crowd's scattered batches still keep another installer's logger waiting
**Input.** Every study has 3 phases and intervals of 1 second, in UTC, from 2025-01-01 to 2025-02-15.
Ann has 1,000 of them, each with a logger's key. Each key posts 8 batches at once, on a connection
each. A batch has 90 readings of 2 A, which are 10 minutes apart from the study's start. Meanwhile Bo's
logger posts one reading to his own study every quarter of a second, each on a new connection. The
server had its default settings, on 4 cores.

| The crowd | Bo's longest wait |
|-|-|
| **As above, in three runs** | **11.2, 13.6 and 13.3 s**, with medians of 3.3 to 4.7 s |
| The same, but with each batch's readings 1 second apart | 0.5 s |
| The same 8,000 scattered batches, all from one key | 0.02 s |
| One scattered batch each from 500 keys | 0.006 s |
| The same from 2,000 keys, in several accounts | 0.9 to 2.1 s |
| The same from 8,000 keys | 10.8 to 13.1 s |

**The right answer.** Bo waits no longer than he does beside as many ordinary batches. Rule 7 says that
a logger "isn't kept waiting by a crowd's scattered batches, however many keys or accounts they have".

**What the program did.** Bo's wait grew with the crowd, which one stranger's account is enough to make.
His readings were all accepted in the end, so this takes a deliberate flood, and loses nothing that's
been acknowledged. The crowd in test/crowd.stet is 40, which is too small to show it.

### For the owner to decide
1. **Is open sign-up still acceptable, if a full server also fails existing studies?** README.md warns
   only that nobody can then add a study or a charger. With `STET_MEMORY=1G`, 32 accounts filled it. An
   earlier installer's peaks, on a 46-day study, then got 503 even after a restart, and so did up to 123
   of a logger's 299 batches. With 256M it took 8 accounts, and once the logger had carried on posting,
   its peaks, comparison, single night and summary all got 503. Logging in and deleting a study got 507.
2. **What should an installer do about a stolen password?** No route changes a password or ends another
   session, and logging out ends only the caller's. A second session could still read a study, and delete
   it. The only cure is to delete the account, with all of its readings.
3. **Should a night on which the car arrived full count as the worst?** It makes the better charger look
   worse. Take the ticket's study and car, with `start_kwh` 29 and no driving. A 16 A charger fills the car
   on the first night, and has a `worst_night_kwh` of 0. A 6 A one takes three nights, and has 2.72.

### What was tried, with no other bug found
- An installer's whole room of 60 million readings, which took about 900 MB of disk and under 70 MB of
  memory. The next batches got 409. Deleting the account removed them all, through four kills.
- Each of the store's files cut short, emptied, removed, half zeroed, or with a bit flipped. The server
  refused to start, answered 500, or gave the same reports. It never gave a wrong one.
- Writes that fail, by a limit on file size, in place of a really full disk. Batches got 507 until it was
  lifted, and after a kill, just the acknowledged readings were there.
- Data saved by the build from before cars, which gave the same reports. Going back to that build is
  refused, as is a second server on the same data. A data folder behind a link works.
- 40 of the largest reports at once, with as little as 256 MB, and 1,000 homeowners' summaries at once.
  Neither held up a logger. With 512 MB or less, a report can get 507, where NOTES.md says 429 or 503.
- Posting readings, changing the limit and deleting the study during a long report, which was unaffected.
- An idempotency key reused for other readings or another study, JSON fields sent twice, leap seconds,
  and a key replaced 300 times. No token, key or password was in the log or the store's files.
- A night that ends while it's watched, readings just either side of 5 minutes ahead, and README.md's examples.
