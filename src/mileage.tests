fn Mileage.read(edit self, hour: Int, km: Odometer) {
  _ = @take_reading(Reading { at: Moment.from_seconds(hour * 3600), km })
}

// Runs version "a" up to each reading, and takes one reading an hour.
fn hourly(readings: [Odometer]) -> Mileage {
  var mileage = Mileage {}
  for hour, km in readings {
    mileage.pass_time("a")
    mileage.read(hour, km)
  }

  mileage
}

fn Mileage.assigned(self, version: Version) -> Km { @shares.get(:version(version)) else 0 }
fn Mileage.uncertain(self, reason: Doubt) -> Km { @shares.get(:uncertain(reason)) else 0 }

test "the distance before the first reading is uncertain" {
  mileage = hourly([5000, 5080.5])
  expect mileage.uncertain(:before_first_reading) == 5000 and mileage.assigned("a") == 80.5
}

test "a stretch in which another version ran is uncertain, even if it was rolled back" {
  var mileage = hourly([0])
  for version in ["a", "b", "a"] { mileage.pass_time(Version(version)) }
  mileage.read(1, 90)
  expect mileage.uncertain(:version_changed) == 90 and mileage.assigned("a") == 0
}

test "a stretch with no known version is uncertain" {
  var mileage = hourly([0])
  mileage.pass_time(none)
  mileage.pass_time("a")
  mileage.read(1, 90)
  expect mileage.uncertain(:unknown_version) == 90
}

test "no car averages over 300 km/h" {
  expect hourly([0, 300]).assigned("a") == 300
  expect hourly([0, 300.1]).uncertain(:bad_reading) == 300.1
}

test "a fraction of a second counts toward a stretch's time" {
  expect is_drivable(0.1, 1200ms) and not is_drivable(0.1, 1199ms)
}

test "one wild reading, high or low, gives a version no distance" {
  expect hourly([1000, 1010, each(999_999, 0, 990), 1030, 1040, 1050]).assigned("a") <= 30
}

test "distance is assigned again after an odometer is replaced" {
  mileage = hourly([1000, 1010, 0, 20, 50])
  expect mileage.assigned("a") == 40 and mileage.uncertain(:bad_reading) == 20
  expect mileage.wound_back == 1010
}

test "a new odometer loses just the stretch in which it passes the old one" {
  mileage = hourly([100, 110, 0, 20, 100, 130, 150])
  expect mileage.assigned("a") == 110 and mileage.uncertain(:bad_reading) == 50
}

test "a repeated reading changes nothing, and another at that moment is bad" {
  var mileage = hourly([0, 10])
  mileage.read(1, 10)
  expect mileage == hourly([0, 10])
  mileage.read(1, 11)
  expect mileage.uncertain(:bad_reading) == 1
}

fn Mileage.monthly_km(self) -> List<Km> { @months_on("a").map(it => it.km) }

test "a stretch is shared out by time, and leaves all its months if it's taken back" {
  var mileage = hourly([0])
  for (day, km) in [(30, Km(7)), (60, Km(107))] {  // 31 January and 2 March
    mileage.pass_time("a")
    mileage.read(24 * day, km)
  }

  expect mileage.monthly_km() == [10.3, 93.3, 3.4]
  mileage.read(24 * 61, 97)
  expect mileage.monthly_km() == [7, 0, 0]
}

test "the farthest reading is shared out over thirty years" {
  parts = share_out(10_000_000, months.start_of(12 * 2001), months.start_of(12 * 2031) - 1us)
  expect parts.size == 360 and parts.all(it => 25_554 < it.km < 28_293)
}

test "a stretch of thousands of years is quick to give and to take back" {
  var mileage = hourly([0])
  mileage.pass_time("a")
  mileage.read(70_000_000, 100)
  mileage.read(70_000_001, 90)
  expect mileage.monthly_km().size > 90_000 and mileage.monthly_km().all(km => km == 0)
}
