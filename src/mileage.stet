// Divides one vehicle's distance among versions.
//
// A stretch is the driving between two odometer readings. It goes to a version only if that version
// was running for all of it. Otherwise the whole stretch is uncertain, and is never split by a
// guess. A version's own stretch is shared out among its months by time.
import server/store
import ./months { Month, Period, month_of }
import ./names { Version }

pub type Km = Decimal(1)
pub type Odometer = Km where 0 <= it <= 10_000_000

pub data Reading { at: Moment, km: Odometer }

pub type Doubt =
  | before_first_reading
  | unknown_version
  | version_changed
  | missing_events
  | bad_reading

pub type Owner = version(Version) | uncertain(Doubt)

// The distance that falls in one month.
pub data Part { month: Month, km: Km }

// The odometer's latest movement, if that went to a version.
data Rise { version: Version, from: Odometer, parts: List<Part> = [] }

pub type Mileage {
  pub readonly shares: Map<Owner, Km> = Map(),
  by_month: Map<Version, List<Part>> = Map(),  // each version's share, in order of month
  pub readonly odometer: Odometer = 0,
  pub readonly wound_back: Km = 0,  // how far the odometer has gone backward, in all
  read_at: Moment? = none,
  last_rise: Rise? = none,
  fell_from: List<Odometer> = [],  // the readings that it has yet to regain, highest first
  // Who gets the open stretch, going by what's known so far. It's none until some time has passed.
  pub readonly stretch: Owner? = some(:uncertain(:before_first_reading)),
}
  // Every kilometer has exactly one owner.
  claim @shares.values().sum() == @odometer + @wound_back
  claim every _, km in @shares { km >= 0 }
  claim if @last_rise is some(rise) {
    0 < @odometer - rise.from <= (@shares.get(:version(rise.version)) else 0)
  }

pub Mileage is store.Row

pub fn Mileage.new() -> Mileage { Mileage {} }

pub spec fn Mileage.assigned_to(self, version: Version) -> Km {
  @shares.get(:version(version)) else 0
}

// A month is listed if a stretch that reaches it has gone to the version, even one of no distance
// or one that was taken back.
pub fn Mileage.months_on(self, version: Version) -> [Part] {
  from self

  if @by_month.get(version) is some(parts) { parts } else { [] }
}

// This can't be a claim of the type, since an older build's totals have no months until they're
// counted again.
pub spec fn Mileage.months_add_up(self) -> Bool {
  opaque
  every version: Version {
    @months_on(version).sum(it => it.km) == @assigned_to(version)
  }
    and if @last_rise is some(rise) {
      rise.parts.sum(it => it.km) == @odometer - rise.from
    } else {
      true
    }
}

// Notes that time has passed while `running` was installed, which is none if that isn't known.
pub fn Mileage.pass_time(edit self, running: Version?) {
  // A version keeps a stretch only for as long as nothing else has run in it.
  claim if @stretch is some(:version(owner)) {
    running == some(owner) and (old @stretch is none or old @stretch == @stretch)
  }

  claim @stretch is not none

  version = running else return @doubt(:unknown_version)
  if @stretch is none {
    @stretch = some(:version(version))
  } else if @stretch != some(:version(version)) {
    @doubt(:version_changed)
  }
}

// Makes the open stretch uncertain. If it already is, the first reason stands.
pub fn Mileage.doubt(edit self, reason: Doubt) {
  claim @stretch is some(:uncertain(_))

  if @stretch is not some(:uncertain(_)) { @stretch = some(:uncertain(reason)) }
}

// What a reading did. `owner` got the stretch that it ended.
pub data Closing { owner: Owner, has_moved: Bool, took_back_rise: Bool }

// Returns none, and leaves the stretch open, if this only repeats the last reading.
pub fn Mileage.take_reading(edit self, reading: Reading) -> Closing? {
  claim @odometer == reading.km
  claim @wound_back == old @wound_back + max(old @odometer - reading.km, 0)
  claim if result?.owner is some(:version(_)) { result?.owner == old @stretch }
  claim every version: Version {
    result?.owner == some(:version(version))
      or @assigned_to(version) <= (old self).assigned_to(version)
  }

  claim if result is none { identical(self, old self) }
  claim if (old self).months_add_up() { @months_add_up() }

  // A version never gets a stretch that went backward, or averaged over 300 km/h.
  claim if result?.owner is some(:version(_)) and old @read_at is some(since) {
    0 <= (reading.km - old @odometer) * 3_600_000_000 <= Km(300) * (reading.at - since).micros()
  }

  // The stretch after one that went backward is in doubt, however often that reading is repeated.
  spec is_same = old @read_at == some(reading.at) and old @odometer == reading.km
  claim if reading.km < old @odometer
      or (is_same and old @stretch is some(:uncertain(:bad_reading))) {
    @stretch is some(:uncertain(:bad_reading))
  }

  if @is_repeat(reading) { return none }

  has_moved = reading.km != @odometer
  took_back_rise = @doubt_last_rise(reading.km)
  @doubt_if_undrivable(reading)
  @doubt_if_regaining(reading.km)
  owner = @close_stretch(reading)
  Closing { owner, has_moved, took_back_rise }
}

fn Mileage.is_repeat(self, reading: Reading) -> Bool {
  reading.km == @odometer and match @stretch {
    none => true
    // A reading that went backward is no more believable for coming with a second event.
    some(:uncertain(:bad_reading)) => @read_at == some(reading.at)
    else => false
  }
}

// A reading that falls back into the odometer's last rise suggests that the rise was wrong, so this
// makes all of that uncertain. Returns whether it did.
fn Mileage.doubt_last_rise(edit self, next_km: Odometer) -> Bool {
  claim result == (old @last_rise is some(rise) and rise.from <= next_km < @odometer)
  claim every version: Version {
    @assigned_to(version)
      == (old self).assigned_to(version) - match old @last_rise {
        some(rise) if result and rise.version == version => @odometer - rise.from
        else => 0
      }
  }

  claim if (old self).months_add_up() { @months_add_up() }

  rise = @last_rise else return false
  if not (rise.from <= next_km < @odometer) { return false }

  risen = @odometer - rise.from
  @shares.get_or_insert(:version(rise.version), 0) -= risen
  @shares.get_or_insert(:uncertain(:bad_reading), 0) += risen
  add_parts(edit @by_month.get_or_insert(rise.version, []), rise.parts, sign: -1)
  @last_rise = none
  true
}

fn Mileage.doubt_if_undrivable(edit self, reading: Reading) {
  since = @read_at else return
  if not is_drivable(reading.km - @odometer, reading.at - since) { @doubt(:bad_reading) }
}

// Regaining a reading may be the way back up from wrong ones, however many of those there were.
fn Mileage.doubt_if_regaining(edit self, next_km: Odometer) {
  while @fell_from.last() is some(high) and high <= next_km {
    _ = @fell_from.pop()
    @doubt(:bad_reading)
  }
}

// Ends the open stretch at the reading, and returns who got it.
fn Mileage.close_stretch(edit self, reading: Reading) -> Owner {
  claim every other: Owner {
    result == other or @shares.get(other) == (old @shares).get(other)
  }

  // With no owner yet, the odometer has moved in no time at all.
  owner = @stretch else :uncertain(:bad_reading)
  if reading.km < @odometer { @wind_back(reading.km) } else { @advance(reading, owner) }
  @read_at = reading.at
  owner
}

fn Mileage.wind_back(edit self, km: Odometer) {
  proved require km < @odometer
  claim if (old self).months_add_up() { @months_add_up() }

  @wound_back += @odometer - km
  @fell_from.push(@odometer)
  @odometer = km
  @last_rise = none

  // If this reading is the wrong one of the two, the next stretch will be too long.
  @stretch = some(:uncertain(:bad_reading))
}

// Gives the owner the distance up to the reading.
fn Mileage.advance(edit self, reading: Reading, owner: Owner) {
  proved require reading.km >= @odometer
  claim if (old self).months_add_up() { @months_add_up() }

  driven = reading.km - @odometer
  @shares[owner] = (@shares.get(owner) else 0) + driven
  if driven > 0 { @last_rise = none }
  if owner is :version(version) {
    since = @read_at else panic("a version's stretch begins with a reading")
    parts = share_out(driven, since, reading.at)
    add_parts(edit @by_month.get_or_insert(version, []), parts, sign: 1)
    if driven > 0 { @last_rise = Rise { version, from: @odometer, parts } }
  }

  @odometer = reading.km
  @stretch = none
}

// The odometer at each month's start is estimated in proportion to the time, and rounded down.
fn share_out(km: Km, since: Moment, until: Moment) -> List<Part> {
  claim result.sum(part => part.km) == km

  last = month_of(until)
  var parts = List<Part>(), given: Km = 0
  for month in month_of(since)..last {
    elapsed = months.start_of(month + 1) - since
    reached = km.mul_div(elapsed.micros(), (until - since).micros(), :down)
      else panic("the month ends within the stretch")
    parts.push(Part { month, km: reached - given })
    given = reached
  }

  parts.push(Part { month: last, km: km - given })
  parts
}

fn add_parts(edit totals: List<Part>, parts: [Part], sign: Int) {
  claim totals.sum(it => it.km) == (old totals).sum(it => it.km) + parts.sum(it => it.km) * sign

  for part in parts {
    at = totals.partition_point(it => it.month < part.month)
    if totals.get(at)?.month != some(part.month) {
      totals.insert(at, Part { month: part.month, km: 0 })
    }

    totals[at].km += part.km * sign
  }
}

pub fn Mileage.entry_count(self) -> Int { @shares.size + @fell_from.size }

// One wild reading could otherwise give a version all the distance that a verdict needs.
const top_speed_kmh = 300
const least_time_per_100_m = 1h / (10 * top_speed_kmh)

fn is_drivable(distance: Km, time: Duration) -> Bool {
  distance >= 0 and time >= least_time_per_100_m * distance.units
}
