# Reviews

## 2027-01-08, at 7e82c8b
One bug was found. Unless it's said otherwise, a case has the default settings and one model and climate, and compares baseline 1.0 with candidate 2.0. Day 0 is 1 January 2026 at 00:00 UTC.

### Tried on the built server, and right
- 1,500 drawn logs with gaps, ties, old faults and backward readings gave the same reports in order as when shuffled, repeated and sent by 16 callers, with a kill partway. No acknowledged event was lost.
- On those logs, 48 fault lists had a separate model's counts and shares, for an admin and a supplier, narrowed, paged and by period. The fleet's distance and the months added up.
- Each kind of caller on each route, a revoked key, a supplier's pages among 12,000 of another's components, and odd times, distances, months and names.
- A second server on the same data, data behind a link, and each data file cut in half. The server either refused to start or still had the data that I checked.
- The longest log, the one with the most months, and a year of 20,000 cars. Nothing panicked.

### Bug 1: the worse version wins when cars' last readings come with their faults
A rate can cover just the driving that led up to a fault, and none of the driving without one. The reply calls a winner, with every `unrated_episodes` and `possibly_missing` at 0. Every time and reading below is true, and no log has a gap.

**a. Late readings.** On day 0 at 0 km, 1,000 cars install 1.0 and 100 install 2.0. On day 10, 100 of the first and 50 of the second report P1 with `"km":500`. On day 20 all read 1,000 km, but only the cars on 2.0 have uploaded that yet.
- Right: no win for 2.0, which failed in half its cars, against a tenth for 1.0. It has five times the faults per km, and SPEC.md says to allow for late uploads.
- Got: `candidate_better`, matched or not, with a ratio of 0.25 (0.18 to 0.35). Once the readings arrive it's `baseline_better`, with 5 (3.5 to 7.1). If the faults have no `km`, the first reply is `not_enough_distance`.

**b. For good, with everything uploaded.** 1,000 cars install 1.0 on day 0 at 0 km, install 2.0 on day 20 with no `km`, and read 1,050 km on day 21 and 2,000 km on day 40. Of those, 100 report P1 on day 10 at 500 km, and 300 on day 30 at 1,500 km.
- Right: no win for 2.0, which has three times the faults in the same cars and distance. README.md warns only that an install with no `km` makes distance uncertain.
- Got: `candidate_better`, matched or not, with 0.16 (0.13 to 0.20). With `"km":1000` on the installs it's `baseline_better`, with 3.

**c. An ordinary rollout.** 2,000 cars start on 1.0 on day 0, drive 20 to 80 km a day, and read on the 1st of each month. Every event has `km` and is uploaded at once. Half install 2.0 on 3 April. Faults are drawn at 0.2 per 1,000 km on both versions. Compare on 26 April.
- Right: no winner, since the versions are equally good.
- Got: `baseline_better`, matched or not, with ratios of 7.0 to 8.3 in three draws of three, and no interval reaching below 6. After the readings of 1 May, each is `no_clear_difference`.

### For the owner to decide
These follow README.md or NOTES.md, but could hurt a user. The *base fleet* is 100 cars that install 1.0 on day 0 at 0 km, install 2.0 on day 40 at 2,000 km, and read 3,000 km on day 60. Forty have a fault on day 4.

1. **A late fault that's numbered after a rollback counts against the other version.** Add to the base fleet 60 cars that install 2.0 (event 1, day 40, 0 km), roll back (2, day 42, 100 km) and read 200 km (4, day 44). Event 3, a fault on day 41, is late. It's `candidate_better`, with the 60 `possibly_missing` on 1.0, and `baseline_better` once they arrive. The rule for gaps gives that, but rule 4 excepts only late installs. One of the two should change.
2. **Matching can hide a fault in every cold car.** Take four times the base fleet, with its faults on day 35. In a cold climate, add 240 cars that each fault in their first 200 km on 2.0 (days 40 to 44), and four that each drove 3,000 km on 1.0 over 425 days. It's `no_clear_difference`, but matched it's `candidate_better`, with 0 episodes. README.md advises matching for most rollouts. A group that 1.0 never drove in is likewise ignored, even without matching.
3. **Two wrong readings in a row make a winner, though later ones contradict them.** Give 20 of the base fleet a fault on 2.0, so the rates are equal. Add five cars on 2.0 that read 0, 1,000, 65,000, 65,010, 1,100 and 1,200 km on days 0, 10, 60, 61, 70 and 71. It's `candidate_better`, and without the 65,010 it's `no_clear_difference`. README.md allows this, but rule 9 reads as if it can't happen.
4. **One stray reading of 0 doubles a car's total.** Readings of 80,000, 80,500, 0, 80,600 and 80,700 km give a `total_km` of 161,200. The excess is marked uncertain.
5. **A misspelled option is ignored.** `matching=month` gets 200 and an unmatched comparison, and `cod=P1` lists every code. Neither README.md nor NOTES.md says so.

Earlier tickets accepted these limits, and each can be reached:
- With the base fleet, 2.0 wins while 60 more cars that faulted on it have its install late, or if their clocks dated those faults in 2020.
- With four times the base fleet, 2.0 wins while one gap hides 100 faults, and no longer once they arrive.
- Another supplier's fault changes the distance that a supplier sees, by its `km`.
- Forty cars with 9,990 long codes each make `/faults?limit=1` answer 507. A list of one code still works.
