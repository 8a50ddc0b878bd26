import json
import server/scenarios { Reply, kill, start }
import ./main
import ./mileage { Km }
import ./tests/helpers/comparisons { compared, comparison_path, swapped }
import ./tests/helpers/fleets { add_cars }
import ./tests/helpers/scenes {
  admin, admin_setting, client, define_component, fault, install, reading, register, send, vehicle,
}
import ./tests/helpers/zones { Zone, should_win, sound_cars }

with scenarios

// A few cars stand for a whole fleet here, so each may count for any distance.
fn with_server(scene: fn()) {
  scenarios.run(main.main, settings: [admin_setting, "MAX_VEHICLE_KM=10000000"], scene)
}

// A log of one stretch on one version, with an episode on each of the first days.
fn drive(version: Str, episodes: Int, code: Str = "P1", km: Km = 10_000) -> List<Text> {
  var log: List<Text> = [install(1, 0, version, 0)]
  for i in 0..episodes { log.push(fault(2 + i, 1 + 24 * i, code)) }
  log + [reading(2 + episodes, 1000, km)]
}

fn is_near(reply: Reply, field: Str, expected: F64) -> Bool {
  reply.json_at(field).to_float() is some(value) and (value - expected).abs() < 1e-9
}

test "a new version isn't called better until it has been driven enough" {
  with_server(() => {
    _ = add_cars("A", 5, "mild", drive("1.0", 10))
    expect compared().text_at("verdict") == "not_enough_distance"
    expect compared().json_at("candidate.per_1000_km") == "null"

    _ = add_cars("B", 4, "mild", drive("2.0", 1))
    expect compared().text_at("verdict") == "not_enough_distance"
    expect is_near(compared(), "ratio.estimate", 0.1)

    // Neither another climate nor another model helps, until the car's group is corrected.
    _ = add_cars("C", 1, "hot", drive("2.0", 1))
    expect compared().text_at("verdict") == "not_enough_distance"
    _ = register("C0", model: "van")
    expect compared().text_at("verdict") == "not_enough_distance"
    expect compared().json_at("groups.1.comparable") == "false"
    _ = register("C0")
    expect compared().text_at("verdict") == "candidate_better"

    kill()
    start([each("MIN_TOTAL_KM=50001", "MIN_GROUP_KM=50001")])
    expect compared().text_at("verdict") == "not_enough_distance"
  })
}

test "a wrong reading that the car goes on to contradict doesn't supply that distance" {
  (first, second) = each((Km(120_000), Km(60_010)), (Km(0), Km(0)))
  with_server(() => {
    _ = add_cars("A", 5, "mild", drive("1.0", 10))
    _ = add_cars("B", 1, "mild", [
      install(1, 0, "2.0", 60_000),
      reading(2, 240, first),
      reading(3, 241, second),
      reading(4, 480, 60_020),
    ])

    expect compared().text_at("verdict") == "not_enough_distance"
  })
}

test "a version that mild climates got first loses, though its crude rate is lower" {
  with_server(() => {
    _ = add_cars("A", 5, "mild", drive("1.0", 1))
    _ = add_cars("B", 25, "cold", drive("1.0", 12))
    _ = add_cars("C", 50, "mild", drive("2.0", 3))
    _ = add_cars("D", 10, "cold", drive("2.0", 36))

    // The crude rates are 1.02 and 0.85.
    reply = compared()
    expect reply.int_at("baseline.episodes") == 305 and is_near(reply, "baseline.km", 300_000.0)
    expect reply.int_at("candidate.episodes") == 510 and is_near(reply, "candidate.km", 600_000.0)
    expect is_near(reply, "ratio.estimate", 3.0) and reply.text_at("verdict") == "baseline_better"
  })
}

test "a version whose faults are late doesn't win in the meantime" {
  with_server(() => {
    _ = add_cars("A", 5, "mild", drive("1.0", 8))
    before_faults = [install(1, 0, "2.0", 0), reading(2, 900, 10_000)]
    cars = add_cars("B", 5, "mild", before_faults + [reading(11, 1000, 10_100)])
    expect compared().text_at("verdict") == "awaiting_uploads"
    expect compared().int_at("groups.0.candidate.possibly_missing") == 40

    for car in cars {
      _ = car.upload(List.filled_by(8, i => fault(3 + i, 950, "P{i}")))
    }

    expect compared().text_at("verdict") == "no_clear_difference"
    expect compared().int_at("candidate.episodes") == 40
  })
}

test "nor does it win when just some of them arrive" {
  with_server(() => {
    _ = add_cars("A", 5, "mild", drive("1.0", 8))
    before_faults = [install(1, 0, "2.0", 0), reading(2, 900, 10_000)]
    cars = add_cars("B", 5, "mild", before_faults + [reading(11, 1000, 10_100)])
    late = List.filled_by(8, i => fault(3 + i, 950, "P{i}"))

    // Either all but the first arrive, or one that splits the gap in two.
    send(cars, late[1..each(8, 2)])
    expect compared().text_at("verdict") == "awaiting_uploads"
    expect compared().int_at("groups.0.candidate.possibly_missing") == 40
  })
}

test "an episode enters a rate along with the distance that it happened in" {
  with_server(() => {
    car = vehicle("V1")
    _ = car.upload(drive("1.0", 2) + [install(5, 1000, "2.0", 10_000), fault(6, 1001, "P1")])
    expect compared().int_at("groups.0.candidate.episodes") == 0
    expect compared().int_at("groups.0.candidate.unrated_episodes") == 1
    _ = car.upload([reading(7, 1100, 12_000)])
    expect is_near(compared(), "baseline.per_1000_km.estimate", 0.2)
    expect is_near(compared(), "candidate.per_1000_km.estimate", 0.5)
  })
}

test "other suppliers' faults make no difference to a supplier's comparison" {
  with_server(() => {
    _ = define_component("brakes", "acme", ["C1"])
    _ = add_cars("A", 10, "mild", drive("1.0", 10, "C1"))
    cars = add_cars("B", 10, "mild", drive("2.0", 1, "C1"))
    acme = client("supplier", "acme")
    before = acme.get(comparison_path)
    expect before.text_at("verdict") == "candidate_better"

    for car in cars {
      _ = car.upload(List.filled_by(30, i => fault(4 + i, 500, "U{i}")))
    }

    expect compared().text_at("verdict") == "baseline_better"
    expect acme.get(comparison_path).body == before.body
      and acme.get("{comparison_path}&code=U1").status() == 404
    expect admin().get("{comparison_path}&component=brakes").body == before.body
  })
}

test "a group that isn't comparable shows its unrated episodes, but isn't in the totals" {
  with_server(() => {
    _ = define_component("brakes", "acme", ["C1"])
    _ = add_cars("A", 5, "mild", drive("1.0", 10))
    _ = add_cars("B", 5, "mild", drive("2.0", 0))
    _ = add_cars("C", 3, "polar", [install(1, 0, "2.0", 0), fault(2, 1, "P2")])
    expect compared().json_at("groups.1.comparable") == "false"
    expect compared().int_at("groups.1.candidate.unrated_episodes") == 3
    expect compared().int_at("candidate.unrated_episodes") == 0

    // Even listing that group would tell a supplier of another's faults.
    expect client("supplier", "acme").get(comparison_path).int_at("groups.size") == 1
  })
}

test "unrated episodes don't turn a wait for uploads into a win" {
  with_server(() => {
    _ = add_cars("A", 10, "mild", drive("1.0", 7))
    _ = add_cars("B", 1, "mild", drive("2.0", 0, km: 25_000) + [reading(13, 1001, 25_000)])
    cars = add_cars("C", 1, "mild", drive("2.0", 0, km: 25_000))
    expect compared().text_at("verdict") == "awaiting_uploads"

    // With these, the two cars would be more alike at worst, and the interval narrower.
    _ = cars[0].upload(List.filled_by(3, i => fault(3 + i, 1001, "P{i}")))
    expect compared().text_at("verdict") == "awaiting_uploads"
  })
}

test "one car's many episodes cast as much doubt when they're unrated as when they're rated" {
  with_server(() => {
    _ = add_cars("A", 5, "mild", drive("1.0", 8))
    _ = add_cars("B", 5, "mild", drive("2.0", 0))
    log = drive("2.0", 9, km: 0)
    cars = add_cars("C", 1, "mild", log[..10])
    expect compared().text_at("verdict") == "unrated_faults"
    _ = cars[0].upload(log)
    expect compared().text_at("verdict") == "no_clear_difference"
  })
}

test "a comparison needs two versions" {
  with_server(() => {
    expect admin().get("/comparison?baseline=a&candidate=a").text_at("error") == "same_version"
    expect admin().get("/comparison?baseline=a").status() == 400
  })
}

type Days = Int where 1 <= it <= 5
type Step = faults(Days) | drive | wind_back | switch(to_new: Bool, has_reading: Bool) | lose_event
type Story = List<Step> where it.size <= 8
type Stories = List<Story> where it.size <= 6

// The car begins on "2.0". Its faults are a day apart, so each is an episode.
fn log_of(story: Story, code: Str) -> List<Text> {
  var log: List<Text> = [install(1, 0, "2.0", 1000)], seq = 1, odometer: Km = 1000
  for step in story {
    for _ in 0..if step is :faults(days) { days } else { 1 } {
      seq += 1
      odometer += if step is :wind_back { -100 } else { 20 }
      match step {
        :faults(_) => log.push(fault(seq, 24 * seq, code))
        :drive | :wind_back => log.push(reading(seq, 24 * seq, odometer))
        :switch(to_new, has_reading) => {
          km = if has_reading { some(odometer) } else { none }
          log.push(install(seq, 24 * seq, if to_new { "2.0" } else { "other" }, km))
        }
        :lose_event => {}
      }
    }
  }

  log
}

// Adds a car that lives the story, and one on "twin" that has the same distance and as many
// episodes as the fault list shows, all of them in its rate.
fn add_car_and_twin(vin: Str, story: Story) {
  expect vehicle(vin).upload(log_of(story, code: vin)).status() == 200
  assigned = admin().get("/vehicles/{vin}").json_at("distance.assigned_km")
  km = json.decode<Map<Text, Km>>(assigned).get("2.0") else 0
  listed = admin().get("/faults?version=new&code={vin}")
  episodes = if listed.int_at("total") == 0 { 0 } else { listed.int_at("faults.0.episodes") }
  _ = add_cars("twin-{vin}-", 1, "mild", drive("twin", episodes, km: km))
}

test "whatever its cars do, a version only wins if it would with all its listed faults in its rate" (
  stories: Stories,
  rival_episodes: Days,
) {
  set_time_limit(120s)
  with_server(() => {
    _ = add_cars("A", 5, "mild", drive("1.0", rival_episodes))
    _ = add_cars("B", 5, "mild", drive("2.0", 0))
    _ = add_cars("C", 5, "mild", drive("twin", 0))
    for i, story in stories { add_car_and_twin("V{i}", story) }

    twin = admin().get("/comparison?baseline=1.0&candidate=twin")
    listed = twin.int_at("candidate.episodes")
    expect compared().int_at("candidate.episodes") + compared().int_at("candidate.unrated_episodes")
      == listed
    if twin.text_at("verdict") != "candidate_better" {
      expect compared().text_at("verdict") != "candidate_better"
      expect swapped().text_at("verdict") != "baseline_better"
    }
  })
}

type Day = fault(is_late: Bool) | drive(is_late: Bool) | switch(to_new: Bool)

// Ten is the most faults that a gap stands for.
type TenDays = List<Day> where it.size <= 10

test "whichever faults and readings are late, they bring no more episodes than were allowed for" (
  days: TenDays,
) {
  set_time_limit(120s)
  var prompt: List<Text> = [install(1, 0, "2.0", 0)], late = List<Text>()
  for i, day in days + [:drive(is_late: false)] {
    (seq, hour, km) = (i + 2, 24 * (i + 1), Km(100 * (i + 1)))
    edit upload = if day is :fault(true) | :drive(true) { late } else { prompt }
    upload.push(match day {
      :fault(_) => fault(seq, hour, "P1")
      :drive(_) => reading(seq, hour, km)
      :switch(to_new) => install(seq, hour, if to_new { "2.0" } else { "1.0" }, km)
    })
  }

  with_server(() => {
    cars = add_cars("V", 1, "mild", prompt)
    before = compared()
    send(cars, prompt + late)
    for side in ["groups.0.baseline", "groups.0.candidate"] {
      expect known_episodes(compared(), side)
        <= known_episodes(before, side) + before.int_at("{side}.possibly_missing")
    }
  })
}

fn known_episodes(reply: Reply, side: Str) -> Int {
  reply.int_at("{side}.episodes") + reply.int_at("{side}.unrated_episodes")
}

type Few = Int where 0 <= it <= 3
type ShortWay = Km where 0 <= it <= 333.3

// A car that stops early. Three of them are still short of a group's threshold.
data Stint { km: ShortWay, rated: Few, unrated: Few, lost: Few }
type Stints = List<Stint> where it.size <= 3

fn Stint.log(self, version: Str) -> List<Text> {
  var log = drive(version, @rated, km: @km)
  for i in 0..@unrated { log.push(fault(log.size + 1, 1001, "U{i}")) }
  if @lost > 0 { log.push(reading(log.size + 1 + @lost, 1002, @km)) }
  log
}

table Reach | km: Km {
  nearly    | 999.9
  just      | 1000
  far       | 50_000
}

// A group that isn't comparable. One version has only stints in it, and the other has one car.
data Outpost { stints: Stints, are_on_old: Bool, other_reach: Reach, other_episodes: Few }
type Outposts = List<Outpost> where it.size <= 4

fn Outpost.add(self, climate: Str) {
  (stopped, other) = if @are_on_old { ("1.0", "2.0") } else { ("2.0", "1.0") }
  for i, stint in @stints {
    _ = add_cars("{climate}-{i}-", 1, climate, stint.log(stopped))
  }

  _ = add_cars("{climate}-other", 1, climate, drive(other, @other_episodes, km: @other_reach.km))
}

// What "2.0" and "1.0" have there.
fn Outpost.zone(self) -> Zone {
  stopped =
    @stints.map(it => Service { km: it.km, rated: it.rated, unrated: it.unrated, unseen: it.lost })
  other = sound_cars(1, @other_reach.km, @other_episodes)
  if @are_on_old {
    Zone { own: other, rival: stopped }
  } else {
    Zone { own: stopped, rival: other }
  }
}

// In each group that the reply shows to be short for "2.0", a real car drives the rest.
fn fill_short_groups() {
  for group in json.parse(compared().body).at("groups").items() {
    (own, climate) = (group.at("candidate"), group.at("climate").text())
    rest = 1000 - own.at("km").decode<Km>()
    faults = ["episodes", "unrated_episodes", "possibly_missing"].sum(it => own.at(it).int())
    if rest > 0 and faults > 0 and group.at("baseline").at("km").decode<Km>() >= 1000 {
      _ = add_cars("{climate}-rest", 1, climate, drive("2.0", 0, km: rest))
    }
  }
}

test "wherever its cars stop, a version wins as the model says, and still does when others drive the rest" (
  outposts: Outposts,
  rival_episodes: Few,
) {
  set_time_limit(120s)
  with_server(() => {
    _ = add_cars("A", 5, "mild", drive("1.0", rival_episodes))
    _ = add_cars("B", 5, "mild", drive("2.0", 0))
    where_comparable = compared().text_at("verdict")

    for i, outpost in outposts { outpost.add("zone{i}") }
    verdict = compared().text_at("verdict")
    expect swapped().text_at("verdict") == verdict.replace("candidate", "baseline")

    mild = Zone { own: sound_cars(5, 10_000, 0), rival: sound_cars(5, 10_000, rival_episodes) }
    is_undone = where_comparable == "candidate_better"
      and not should_win([mild] + outposts.map(it => it.zone()))
    expect verdict == if is_undone { "uncompared_faults" } else { where_comparable }

    fill_short_groups()
    if verdict == "candidate_better" { expect compared().text_at("verdict") == verdict }
  })
}

type Hour = Int where 0 <= it <= 1000
type Hours = List<Hour> where 1 <= it.size <= 4
type Troubles = List<(Story, Hours)> where it.size <= 6

test "whenever other codes' faults happen, a supplier's comparison stays the same" (
  troubles: Troubles,
) {
  set_time_limit(120s)
  with_server(() => {
    _ = define_component("brakes", "acme", ["C1"])
    _ = add_cars("A", 5, "mild", drive("1.0", 4, "C1"))
    _ = add_cars("B", 5, "mild", drive("2.0", 0))
    _ = add_cars("C", 1, "cold", drive("1.0", 0))  // so that this group can be short
    acme = client("supplier", "acme")
    for i, (story, hours) in troubles {
      car = vehicle("V{i}", climate: ["mild", "cold", "polar"][i % 3])
      last_seq = car.upload(log_of(story, "C1")).int_at("last_seq")
      before = acme.get(comparison_path)
      others = List.filled_by(hours.size, at => fault(last_seq + 1 + at, hours[at], "U1"))
      expect car.upload(others).status() == 200
      expect acme.get(comparison_path).body == before.body and before.status() == 200
    }
  })
}
