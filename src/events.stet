// What a vehicle reports.
import ./mileage { Odometer }
import ./names { Code, Version }

// A vehicle numbers its events from 1, so a number that's absent shows that an upload is missing.
// The top of the range is each vehicle's quota.
pub type Seq = Int where 1 <= it <= 200_000

// An install or a rollback names the version that runs from then on.
pub type Kind = odometer | install(Version) | rollback(Version) | fault(Code)

// Any kind of event may carry an odometer reading.
pub data Event { seq: Seq, at: Moment, kind: Kind, km: Odometer? = none }
