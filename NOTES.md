# Notes

## Open questions
None.

## Rules that must always hold
1. A fault belongs to the version that was installed when it happened, whenever it was uploaded.
2. Every kilometer is assigned to one version or marked uncertain. None is lost, and none is counted twice.
3. No version is called better unless each has enough distance in comparable groups, with no vehicle counting for more than `MAX_VEHICLE_KM`, however many months it drove.
4. A version never looks better because its faults are late, if each was numbered when it happened, or because cars of an easier model or climate got it first. But a gap doesn't count against a version whose install it may hide. So a version can win while its installs are late, and its faults are then listed with no version. It can also win while its rival's routine readings are late, if faults prompted the rollbacks or readings that have arrived.
5. No version is called better because faults that it's known to have had were left out.
6. A supplier sees only the codes of its own components, and nothing in its replies depends on faults in other codes, with or without a period or matching.
7. An upload that was acknowledged is never lost, changed or counted twice, and only the vehicle itself adds to its log.
8. No version is called better because its faults stopped its cars short of a group's threshold, where the other version has reached it.
9. Distance that's supposed, or that the car's next different reading falls back into, never makes a winner.
10. The short groups that favor a version never rescue its win: it also wins with all of them left out together, though they aren't left out one at a time. Unrated episodes never make a winner.
11. The limit on a vehicle and the conditions on short groups only take wins away. A winner wins in the comparable groups alone, and with just the short groups in which it has an episode.
12. After a recount, each vehicle's saved totals are those of its saved log. A change with no caller may write no others.
13. A version's distance and episodes in each month add up exactly to its totals, however late or out of order the uploads came. A period that covers everything gives the same figures and verdict as none.
14. With matching, a month enters the shown rates and `counted_km` only where both versions have the group threshold in it. Other months can only take a win away.
15. For a given reader and period, a row of the fault list has the same `version_episodes` and `share_percent` however the list is narrowed or paged.
16. In a reader's whole fault list, the `episodes` of a version's rows add up exactly to its `version_episodes`. The rows with no version count as one more version.
17. No distance, count or verdict depends on a fault's `km`.
18. With matching, a version wins only if it also wins with its thin months joined.
19. No report answers a request that has an option it doesn't know.

## Other rules
- A group where the other version lacks the threshold has no rate to compare with, so a version's faults there hold nothing up, unless it's a month that can join an earlier one. Rule 5 doesn't reach them, nor faults outside the period that was asked for.
- A win that wouldn't survive its short groups is `uncompared_faults`, even if it's the missing events in them that undo it.
- An episode is the reports of one code by one vehicle in the 24 hours from the first of them, on one version. Later reports don't extend it.
- Vehicles number their events. Each missing number may be a fault of the last version that was named before its gap, up to ten for a gap.
- When an odometer goes backward, the service counts on from the lower reading.
- A vehicle's clock is trusted.
- A vehicle has one climate, and correcting it moves the vehicle's whole history.
- The distance between two readings goes to a version only if that version ran for all of it, with no event missing. Otherwise all of it is uncertain.
- Also uncertain are the distance before the first reading, a stretch that averages over 300 km/h, and the stretch after an odometer goes backward. Repeating the lower reading at the same moment doesn't end that stretch.
- A stretch is uncertain too if the next different reading falls back into it, by however little, or if it's the first to regain a reading that the odometer fell from.
- After a gap in the numbers, the version is unknown until the gap is filled, or an install or a rollback names one. A vehicle may send an install of the version that it already has.
- A fault with no known version is listed with a null version, and moves when the missing events arrive. Until then its episode is among the `possibly_missing` of the last version that was named.
- An episode enters a rate (`rated_episodes`) only once the distance that it began in has gone to its version.
- A group is listed in a comparison even if all that it has of either version is unrated episodes.
- The intervals take a car's repeats to have had one cause in part once it has over a tenth of its version's distance in a group, and in full from a quarter. So ten cars that drove alike can show that episodes are independent, and four can't.
- Events at the same moment are taken in order of number. So consecutive faults of one moment are rated alike, by the distance before that moment only if they're numbered before its reading.
- An upload is refused whole if an event is dated before 2001 or over an hour ahead (`bad_time`), or has another event's number (`seq_reused`).
- A vehicle may have 200,000 events, and about 10,000 in all of gaps, versions, pairs of version and code, and readings that its odometer has yet to regain (`over_quota`).
- Names are compared exactly. They have 1 to 64 letters, digits or `. _ - +`, and don't begin with a dot.
- Versions aren't registered, so comparing an unknown one gives `not_enough_distance`.
- A code belongs to at most one component. No supplier sees a code that has none.
- A component's whole history goes to its current supplier. Asking for another's component or code gets the same 404 as for one that doesn't exist.
- The time and the number of any fault event count for every reader alike. Only the fault itself is hidden from other suppliers, and that's what rule 6 is about.
- A supplier's comparison shows each group's distance and missing events, which aren't about any one code. The episodes that it adds to `possibly_missing` are only those of its own codes.
- An unknown option is refused before a missing or wrong one, and before a vehicle, component or code that doesn't exist. Only the first is named. Routes that write ignore their query.
- An empty `first_month`, `last_month` or `match` gets 400, though an empty `code` or `component` is ignored. `GET /faults` ignores `match`.
- With a period and no matching, a group whose figures are all zero is listed only if the period covers every month that one of its cars has on a version.
- The next event ends a gap's months, whatever its type or code. So the time of a fault that a supplier can't see may change its `possibly_missing`, and with that its verdict.
- A gap with no event after it in time touches one month, until a later event arrives.
- Months don't count toward a vehicle's quota.
