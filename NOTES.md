# Notes

## Open questions
- **How much distance is enough?** The spec gives no number. A group of model and climate is comparable once each version has 1,000 km in it, and a verdict needs 50,000 km of each version in such groups. Both are settings.
- **What is an episode?** Here it's the reports of one code by one vehicle in the 24 hours from the first of them, on one version. It doesn't last for as long as the reports keep coming, since a version that failed on every trip would then have fewer episodes than one that failed weekly.
- **Can vehicles number their events?** The service asks them to, since it couldn't otherwise tell a quiet week from one whose faults haven't arrived.
- **Can a vehicle's clock be trusted?** The service goes by it. A time that's wrong but believable can put a fault on the wrong version.
- **Does a vehicle change climate?** Here it has one for life, and correcting it moves the vehicle's whole history.

## Rules that must always hold
1. A fault belongs to the version that was installed when it happened, whenever it was uploaded.
2. Every kilometer is assigned to one version or marked uncertain. None is lost, and none is counted twice.
3. No version is called better until both have enough distance in comparable groups.
4. A version never looks better because its faults are late, or because easier cars got it first.
5. A supplier sees only the codes of its own components.
6. An upload that was acknowledged is never lost, changed or counted twice, and only the vehicle itself adds to its log.
