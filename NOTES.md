# Notes

## Rules that must always hold
1. A fault belongs to the version that was installed when it happened, whenever it was uploaded.
2. Every kilometer is assigned to one version or marked uncertain. None is lost, and none is counted twice.
3. No version is called better unless each has enough distance in comparable groups, with no vehicle counting for more than `MAX_VEHICLE_KM`, however many months it drove.
4. A version never looks better because its faults are late, if each was numbered when it happened, or because cars of an easier model or climate got it first. But a gap doesn't count against a version whose install it may hide, so a version can win while its installs are late. It can also win while its rival's routine readings are late, if faults prompted the rollbacks or readings that have arrived.
5. No version is called better because faults that it's known to have had were left out, even if they stopped its cars short of a group's threshold. This doesn't reach faults outside the period that was asked for, or in a group where its rival lacks the threshold, unless that's a month that can join an earlier one.
6. A supplier sees only the codes of its own components, and nothing in its replies depends on faults in other codes, with or without a period or matching. Only the fault itself is hidden: its event's time and number count for every reader alike.
7. An upload that was acknowledged is never lost, changed or counted twice, and only the vehicle itself adds to its log.
8. Distance that's supposed, or that the car's next different reading falls back into, never makes a winner.
9. The limit on a vehicle, unrated episodes and short groups only take wins away. A winner wins in the comparable groups alone, and with just the short groups in which it has an episode. It also wins with all the short groups that favor it left out together, though they aren't left out one at a time.
10. After a recount, each vehicle's saved totals are those of its saved log. A change with no caller may write no others.
11. A version's distance and episodes in each month add up exactly to its totals, however late or out of order the uploads came. A period that covers everything gives the same figures and verdict as none.
12. With matching, a month enters the shown rates and `counted_km` only where both versions have the group threshold in it. Other months can only take a win away, and a version wins only if it also wins with its thin months joined.
13. For a given reader and period, a row's `version_episodes` is exactly the sum of the `episodes` of its version's rows in the whole fault list. So it and `share_percent` are the same however the list is narrowed or paged. The rows with no version count as one more version.
14. No distance, count or verdict depends on a fault's `km`.
15. No report answers a request that has an option it doesn't know.

## Other rules

### Uploads and names
- An upload is refused whole if an event is dated before 2001 or over an hour ahead (`bad_time`), or has another event's number (`seq_reused`).
- A vehicle may have 200,000 events, and about 10,000 in all of gaps, versions, pairs of version and code, and readings that its odometer has yet to regain (`over_quota`), over any number of months.
- A vehicle, a supplier or an engineer may have several keys, and revoking one leaves the others working.
- Names are compared exactly. They have 1 to 64 letters, digits or `. _ - +`, and don't begin with a dot.

### Versions, distance and episodes
- After a gap in the numbers, the version is unknown until the gap is filled, or an install or a rollback names one. A vehicle may send an install of the version that it already has.
- A rollback is among the fleet's `rollbacks_from` only if the version that it left is known, and isn't the one that it names.
- The distance between two readings goes to a version only if that version ran for all of it, with no event missing. Otherwise all of it is uncertain, as are the distance before the first reading and a stretch that averages over 300 km/h.
- Repeating a backward reading at the same moment doesn't end the uncertain stretch that follows it.
- Events at the same moment are taken in order of number. So consecutive faults of one moment are rated alike, by the distance before that moment only if they're numbered before its reading.
- A gap with no event after it in time touches one month, until a later event arrives.

### Comparisons
- Versions aren't registered, so comparing an unknown one gives `not_enough_distance`.
- A win that wouldn't survive its short groups is `uncompared_faults`, even if it's the missing events in them that undo it.
- The intervals take a car's repeats to have had one cause in part once it has over a tenth of its version's distance in a group, and in full from a quarter. So ten cars that drove alike can show that episodes are independent, and four can't.
- A group is listed even if all that it has of either version is unrated episodes. With a period and no matching, one whose figures are all zero is listed only if the period covers every month that one of its cars has on a version.

### Suppliers
- A code belongs to at most one component. No supplier sees a code that has none.
- A component's whole history goes to its current supplier. Asking for another's component or code gets the same 404 as for one that doesn't exist.
- A supplier's comparison shows each group's distance and missing events, which aren't about any one code. The episodes that it adds to `possibly_missing` are only those of its own codes.

### Options
- A `GET` refuses an unknown option before a missing or wrong one, and before a vehicle, component or code that doesn't exist. Only the first is named. Routes that write ignore their query.
- An empty `first_month`, `last_month` or comparison's `match` gets 400. An empty `code` or `component` is ignored.
