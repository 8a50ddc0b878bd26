# Reviews
Each describes the build that it names. Bugs 1 to 3 and the owner's cases 5 and 6 have since been fixed, and README.md gives cases 1 to 3, 7 and 8 among its limits.

## 2027-01-08, at 7e82c8b
One bug was found. Unless it's said otherwise, a case has the default settings and one model and climate, and compares baseline 1.0 with candidate 2.0. Day 0 is 1 January 2026 at 00:00 UTC.

### Tried on the built server, and right
- 1,500 drawn logs with gaps, ties, old faults and backward readings gave the same reports in order as when shuffled, repeated and sent by 16 callers, with a kill partway. No acknowledged event was lost.
- On those logs, 48 fault lists had a separate model's counts and shares, for an admin and a supplier, narrowed, paged and by period. The fleet's distance and the months added up.
- Each kind of caller on each route, a revoked key, a supplier's pages among 12,000 of another's components, and odd times, distances, months and names.
- A second server on the same data, data behind a link, and each data file cut in half. The server either refused to start or still had the data that I checked.
- The longest log, the one with the most months, and a year of 20,000 cars. Nothing panicked.

### Bug 1: the worse version wins when cars' last readings come with their faults
A rate can cover just the driving that led up to a fault, and none of the driving without one. The reply calls a winner, with every `unrated_episodes` and `possibly_missing` at 0. Every time and reading below is true, and no log has a gap.

**a. Late readings.** On day 0 at 0 km, 1,000 cars install 1.0 and 100 install 2.0. On day 10, 100 of the first and 50 of the second report P1 with `"km":500`. On day 20 all read 1,000 km, but only the cars on 2.0 have uploaded that yet.
- Right: no win for 2.0, which failed in half its cars, against a tenth for 1.0. It has five times the faults per km, and SPEC.md says to allow for late uploads.
- Got: `candidate_better`, matched or not, with a ratio of 0.25 (0.18 to 0.35). Once the readings arrive it's `baseline_better`, with 5 (3.5 to 7.1). If the faults have no `km`, the first reply is `not_enough_distance`.

**b. For good, with everything uploaded.** 1,000 cars install 1.0 on day 0 at 0 km, install 2.0 on day 20 with no `km`, and read 1,050 km on day 21 and 2,000 km on day 40. Of those, 100 report P1 on day 10 at 500 km, and 300 on day 30 at 1,500 km.
- Right: no win for 2.0, which has three times the faults in the same cars and distance. README.md warns only that an install with no `km` makes distance uncertain.
- Got: `candidate_better`, matched or not, with 0.16 (0.13 to 0.20). With `"km":1000` on the installs it's `baseline_better`, with 3.

**c. An ordinary rollout.** 2,000 cars start on 1.0 on day 0, drive 20 to 80 km a day, and read on the 1st of each month. Every event has `km` and is uploaded at once. Half install 2.0 on 3 April. Faults are drawn at 0.2 per 1,000 km on both versions. Compare on 26 April.
- Right: no winner, since the versions are equally good.
- Got: `baseline_better`, matched or not, with ratios of 7.0 to 8.3 in three draws of three, and no interval reaching below 6. After the readings of 1 May, each is `no_clear_difference`.

### For the owner to decide
These follow README.md or NOTES.md, but could hurt a user. The *base fleet* is 100 cars that install 1.0 on day 0 at 0 km, install 2.0 on day 40 at 2,000 km, and read 3,000 km on day 60. Forty have a fault on day 4.

1. **A late fault that's numbered after a rollback counts against the other version.** Add to the base fleet 60 cars that install 2.0 (event 1, day 40, 0 km), roll back (2, day 42, 100 km) and read 200 km (4, day 44). Event 3, a fault on day 41, is late. It's `candidate_better`, with the 60 `possibly_missing` on 1.0, and `baseline_better` once they arrive. The rule for gaps gives that, but rule 4 excepts only late installs. One of the two should change.
2. **Matching can hide a fault in every cold car.** Take four times the base fleet, with its faults on day 35. In a cold climate, add 240 cars that each fault in their first 200 km on 2.0 (days 40 to 44), and four that each drove 3,000 km on 1.0 over 425 days. It's `no_clear_difference`, but matched it's `candidate_better`, with 0 episodes. README.md advises matching for most rollouts. A group that 1.0 never drove in is likewise ignored, even without matching.
3. **Two wrong readings in a row make a winner, though later ones contradict them.** Give 20 of the base fleet a fault on 2.0, so the rates are equal. Add five cars on 2.0 that read 0, 1,000, 65,000, 65,010, 1,100 and 1,200 km on days 0, 10, 60, 61, 70 and 71. It's `candidate_better`, and without the 65,010 it's `no_clear_difference`. README.md allows this, but rule 9 reads as if it can't happen.
4. **One stray reading of 0 doubles a car's total.** Readings of 80,000, 80,500, 0, 80,600 and 80,700 km give a `total_km` of 161,200. The excess is marked uncertain.
5. **A misspelled option is ignored.** `matching=month` gets 200 and an unmatched comparison, and `cod=P1` lists every code. Neither README.md nor NOTES.md says so.

Earlier tickets accepted these limits, and each can be reached:
- With the base fleet, 2.0 wins while 60 more cars that faulted on it have its install late, or if their clocks dated those faults in 2020.
- With four times the base fleet, 2.0 wins while one gap hides 100 faults, and no longer once they arrive.
- Another supplier's fault changes the distance that a supplier sees, by its `km`.
- Forty cars with 9,990 long codes each make `/faults?limit=1` answer 507. A list of one code still works.

## 2027-01-08, a second review, at 2f42ef9
Two more bugs were found, numbered on from the one above, which is still unfixed. The settings, versions and days are as above. A car's first install is on day 0 at 0 km, and a fault is P1 with no `km`, unless it's said otherwise.

### Tried on the built server, and right
- Upgrades from data that three older builds saved (41cab6b, c7bf161 and 33a449b), with 3,000 drawn logs and one car near both quotas, and with the first starts killed. Reports equaled a fresh server's, and still did once the gaps were filled. Each older build then refused the data and left it whole.
- Writes that fail partway through 150 uploads, by a limit on file size. The 27 that were acknowledged survived a kill. The rest got 507, and could be sent again.
- 3,200 draws of two equal versions in eight shapes of fleet, with uneven sides, small groups and cars that fault daily. At most 5.5% of a shape's draws had a winner, matched or not, which fits a 95% interval.
- 250,000 cars with five events each. A report took at most 2.1 s. Eight matched comparisons at once took 5 s, with the server at 3.6 GB, and held no upload up.
- Idempotency keys that are repeated, reused or shared by two cars, unknown and doubled JSON fields, leap seconds, time zones, and paging over names with `+`.

### Bug 2: one bad car decides the winner, if it has most of its group's distance
README.md says that the intervals widen when a few cars have most of the episodes. In a small group they may not widen at all, and that group can then overturn the rest of the fleet.

**a. One car.** In a mild climate, 100 cars run 1.0 and 100 run 2.0, and all read 2,000 km on day 59. Twenty on 2.0 have a fault on day 10. In a cold climate, one car on each version reads 3,000 km on day 59, and the one on 1.0 has a fault on each of days 1 to 50. A third cold car runs 1.0, has no fault, and reads 10 km on day 59.
- Right: no win for 2.0. It failed in 20 cars, and all of 1.0's episodes are in one. Without the car that drove 10 km, the reply is `no_clear_difference`, with a ratio of 0.40 (0.065 to 42).
- Got: `candidate_better`, matched or not, with 0.40 (0.23 to 0.68). That's the same interval as when 50 cold cars have one episode each.

**b. Two cars.** Take the same mild cars, but with a fault in ten on each version. In the cold, two cars on 1.0 and one on 2.0 read 3,000 km on day 59. Both on 1.0 have a fault on each of days 1 to 50.
- Right: `no_clear_difference`, since two cars have 100 of 1.0's 110 episodes, and the versions are otherwise equal.
- Got: `candidate_better`, matched or not, with 0.13 (0.061 to 0.26).

### Bug 3: of two faults with the same time and `km`, only the first is rated by the distance before them
100 cars start on 1.0, and ten have a fault on day 4. All install 2.0 on day 40 at 2,000 km. On day 50, 60 of them log U1, then P1, then a rollback to 1.0, all with the same time and `"km":2500`. All 100 read 3,000 km on day 60. Compare with `code=P1`, or as P1's supplier.
- Right: `baseline_better`, with 60 `episodes` on 2.0 and a ratio of 20. P1 began at the same time and place as U1, which is rated, and no distance is uncertain. That's the reply if P1 is numbered before U1, or if the rollback comes a second later.
- Got: `no_clear_difference`, with everything uploaded. Version 2.0 has a rate of 0 and 60 `unrated_episodes`. Over all codes, its rate is half of what it should be.

It can also rate a fault that it shouldn't. One car starts on 1.0, installs 2.0 on day 10 with no `km`, logs U1 and P1 together on day 20 at 1,000 km, and reads 1,010 km on day 21. The 1,000 km that led up to both are uncertain, so U1 is unrated. But P1 is rated, against the 10 km that came after it.

### For the owner to decide
6. **One car that's slow to update undoes `unmatched_faults`.** 100 cars start on 1.0, and 20 of them have a fault on day 10. Another 100 start on 2.0. All 200 send an install of 2.0 on day 31 at 1,000 km, read 2,000 km on day 59, have P2 on day 70, and read 3,000 km on day 90. Matched, it's `unmatched_faults`. Add one car that installs 1.0 on day 31 at 0 km and reads 1,000 km on day 59, with no fault, and it's `candidate_better`. Unmatched it's `baseline_better`, with a ratio of 2. The rule for joining gives that, since March now joins February, which has almost no weight. But most rollouts have such a car, and the rule is there so that later faults count.
7. **The worse version wins if the healthy cars of a group update first.** 200 cars start on 1.0, are at 1,000 km on day 31, and read 2,000 km on day 59. Half stay on 1.0, send a reading on day 31, and each have a fault on days 10 and 40. The others install 2.0 on day 31. Ten of those have a fault on day 10, and 30 on day 40. It's `candidate_better`, matched or not, though 2.0 tripled the faults of the cars that got it. SPEC.md asks only for groups of model and climate. But rule 4 says that easier cars never make a version look better, and README.md doesn't give this limit.
8. **Faults that a car finds late leave no gap, so nothing waits for them.** The base fleet is `candidate_better`. Then 60 of its cars each send a fault from day 45 under their next number, and it's `baseline_better`, with a ratio of 3. The input can't show that they were coming, and the newer version has had less time for its faults to be found. Rule 4 says that late faults never make a version look better, and neither it nor README.md says that a car has to number a fault when it happens.
