import server/scenarios
import ./mileage { Km }
import ./tests/helpers/comparisons { comparison_path, expect_matched_verdict, matched }
import ./tests/helpers/fleets { add_cars, roll_out }
import ./tests/helpers/scenes {
  client, define_component, fault, install, on, reading, send, vehicle, with_server,
}

with scenarios

test "faults after a rollout is complete take its win away, and change no figure" {
  with_server(() => {
    _ = define_component("engine", "acme", ["P1"])
    acme = client("supplier", "acme")
    cars = roll_out(0)
    expect_matched_verdict("candidate_better")
    (before, before_for_acme) = (matched(), acme.get("{comparison_path}&match=month"))

    runs = [(cars[..20], 6), (cars[20..100], 5), (cars[100..], 4)]
    for (some_cars, seq) in runs[..2] { send(some_cars, [install(seq, on("03-01"), "2.0", 2000)]) }
    for (some_cars, seq) in runs { send(some_cars, [fault(seq + 1, on("03-10"), "P2")]) }
    expect_matched_verdict("unmatched_faults")
    expect acme.get("{comparison_path}&match=month").body == before_for_acme.body

    for (some_cars, seq) in runs { send(some_cars, [reading(seq + 2, on("04-01"), 3000)]) }
    expect_matched_verdict("unmatched_faults")
    expect matched().json_at("candidate.km") == "100000.0"
      and matched().int_at("candidate.episodes") == 0
    for field in ["baseline", "candidate", "ratio"] {
      expect matched().json_at(field) == before.json_at(field)
    }

    expect matched("&last_month=2026-02").text_at("verdict") == "candidate_better"
    expect acme.get("{comparison_path}&match=month").text_at("verdict") == "candidate_better"
  })
}

// Adds cars that each drive this far in the month, and have this many episodes.
fn drive_month(
  version: Str,
  month: Str,
  episodes: Int,
  climate: Str = "mild",
  cars: Int = 10,
  km: Km = 5000,
) {
  log = [install(1, on("{month}-01"), version, 0)]
    + List.filled_by(episodes, i => fault(2 + i, on("{month}-10"), "P{i}"))
    + [reading(2 + episodes, on("{month}-28"), km)]
  _ = add_cars("{climate}-{version}-{month}-", cars, climate, log)
}

// The candidate wins in February, with no episodes against 30.
fn after_february(scene: fn()) {
  with_server(() => {
    drive_month("1.0", "02", 3)
    drive_month("2.0", "02", 0)
    scene()
  })
}

test "a month only joins an earlier one, of its own model and climate" {
  (month, climate, verdict) = each(
    ("01", "mild", "candidate_better"),
    ("05", "polar", "candidate_better"),
    ("05", "mild", "unmatched_faults"),
  )

  after_february(() => {
    drive_month("2.0", month, 9, climate)
    expect_matched_verdict(verdict)
  })
}

test "it joins the latest month that the rival drove, though the winner didn't" {
  (rival_episodes, verdict) = each((40, "candidate_better"), (0, "unmatched_faults"))
  after_february(() => {
    drive_month("1.0", "03", rival_episodes)
    drive_month("2.0", "04", 9)
    expect_matched_verdict(verdict)
  })
}

test "it doesn't join a month before the period" {
  after_february(() => {
    drive_month("1.0", "01", 0, "cold")
    drive_month("2.0", "03", 9, "cold")
    expect_matched_verdict("unmatched_faults")
    expect matched("&first_month=2026-02").text_at("verdict") == "candidate_better"
  })
}

test "good months with nothing to match don't make a winner" {
  with_server(() => {
    for version in ["1.0", "2.0"] { drive_month(version, "02", 3) }
    for month in ["03", "04", "05"] { drive_month("2.0", month, 0) }
    expect_matched_verdict("no_clear_difference")
  })
}

test "a gap counts once in months that are joined" {
  began = each("02-20", "03-20")
  after_february(() => {
    cars = List.filled_by(8, i => vehicle("G{i}"))
    send(cars, [install(1, on(began), "2.0", 0), reading(3, on("09-01"), 9)])
    expect_matched_verdict("candidate_better")
    send(cars, [reading(7, on("09-02"), 9)])
    expect_matched_verdict("unmatched_faults")
  })
}

test "a car's episodes are one car's in months that are joined" {
  (cars, verdict) = each((9, "candidate_better"), (1, "unmatched_faults"))
  after_february(() => {
    for i in 0..cars {
      faults =
        List.filled_by(9 / cars, at => fault(2 + at, on("{(3 + i + at).zero_pad(2)}-10"), "P1"))
      send([vehicle("L{i}")], [install(1, on("03-01"), "2.0", 0)] + faults)
    }

    expect_matched_verdict(verdict)
  })
}

test "a thin month only joins an earlier one, of its own model and climate" {
  (month, climate, verdict) = each(
    ("01", "mild", "candidate_better"),
    ("05", "polar", "candidate_better"),
    ("05", "mild", "unmatched_faults"),
  )

  after_february(() => {
    drive_month("1.0", month, 0, climate, cars: 1, km: 1000)
    drive_month("2.0", month, 6, climate)
    expect_matched_verdict(verdict)
  })
}

test "a thin month that stands alone is joined by later months" {
  after_february(() => {
    drive_month("1.0", "03", 0, "polar", cars: 1, km: 1000)
    drive_month("2.0", "03", 0, "polar")
    expect_matched_verdict("candidate_better")
    drive_month("2.0", "04", 300, "polar")
    expect_matched_verdict("unmatched_faults")
  })
}
