// Comparisons in which each month is a group of its own.
import json
import server/scenarios { Reply, kill, start }
import /src/mileage { Km }
import ./helpers/comparisons { compared, matched }
import ./helpers/fleets { roll_out, start_cars }
import ./helpers/scenes { admin, fault, install, on, reading, send, vehicle, with_server }

with scenarios

// Each group's month, and one side's km, episodes, unrated episodes and possibly missing events.
fn figures(reply: Reply, side: Str) -> List<Text> {
  var lines = List<Text>()
  for group in json.parse(reply.body).at("groups").items() {
    numbers = ["km", "episodes", "unrated_episodes", "possibly_missing"].map(
      it => "{group.at(side).at(it).float()}"
    )
    lines.push("{group.at("month").text()} {numbers.join(" ")}")
  }

  lines
}

test "the baseline's hard January doesn't count when months are matched" {
  (faulty, verdict, ratio) = each((50, "baseline_better", 2.5), (20, "no_clear_difference", 1.0))
  with_server(() => {
    _ = roll_out(faulty)
    reply = matched()
    expect reply.text_at("verdict") == verdict
      and reply.json_at("ratio.estimate").to_float() == ratio
    expect reply.json_at("baseline.km") == "100000.0"
      and reply.json_at("candidate.km") == "100000.0"
    expect figures(reply, "baseline") == ["2026-01 200000 200 0 0", "2026-02 100000 20 0 0"]
    expect reply.json_at("groups.0.comparable") == "false"
      and reply.json_at("groups.1.comparable") == "true"
    expect reply.json_at("ratio") == compared("&first_month=2026-02").json_at("ratio")
  })
}

test "a stretch is shared among its months until it's taken back, however its events arrive" {
  in_reverse = each(false, true)
  log: List<Text> = [
    install(1, on("01-31"), "1.0", 0),
    fault(2, on("01-31") + 23, "P1"),
    fault(3, on("02-01") + 1, "P1"),
    reading(4, on("03-02"), 100),
    reading(5, on("03-03"), 90),
  ]
  sent = log[..each(4, 5)]
  expected: List<Text> = if sent.size == 4 {
    ["2026-01 3.3 1 0 0", "2026-02 93.3 0 0 0", "2026-03 3.4 0 0 0"]
  } else {
    ["2026-01 0 0 1 0"]
  }

  with_server(() => {
    car = vehicle("V1")
    for event in if in_reverse { sent.reversed() } else { copy sent } { send([car], [event]) }
    expect figures(matched(), "baseline") == expected

    kill()
    start([])
    expect figures(matched(), "baseline") == expected
    expect admin().get("/faults?first_month=2026-02").int_at("total") == 0
  })
}

test "a gap counts in each month that it touches, and an episode after it in its own" {
  with_server(() => {
    car = vehicle("V1")
    send([car], [install(1, on("01-20"), "2.0", 0), reading(4, on("03-10"), 900)])
    gap: List<Text> = ["2026-01 0 0 0 2", "2026-02 0 0 0 2", "2026-03 0 0 0 2"]
    expect figures(matched(), "candidate") == gap

    send([car], [fault(5, on("05-10"), "P1")])
    expect figures(matched(), "candidate") == gap + ["2026-05 0 0 0 1"]
    expect figures(matched("&first_month=2026-02&last_month=2026-04"), "candidate") == gap[1..]
  })
}

test "groups are listed by model, climate and month, without those that are all zero" {
  with_server(() => {
    for (model, climate, km) in [
      ("van", "cold", 59),
      ("hatch", "mild", 59),
      ("hatch", "cold", 59),
      ("bus", "cold", 0),
    ] {
      last_day = if km == 0 { "01-02" } else { "03-01" }
      send(
        [vehicle("V{climate}{model}", model, climate)],
        [install(1, on("01-01"), "2.0", 0), reading(2, on(last_day), Km(km))],
      )
    }

    reply = matched()
    listed = List.filled_by(
      reply.int_at("groups.size"),
      i => ["model", "climate", "month"].map(it => reply.text_at("groups.{i}.{it}")).join(" "),
    )
    expect listed.size == 6 and listed.is_sorted() and listed[0] == "hatch cold 2026-01"
  })
}

test "a car counts toward enough distance only once, however many months it drives" {
  with_server(() => {
    send(start_cars("A", 100, "1.0"), [
      fault(2, on("01-10"), "P1"),
      reading(3, on("07-01"), 24_000),
    ])
    send(start_cars("B", 5, "2.0"), [reading(2, on("07-01"), 24_000)])
    reply = matched()
    expect reply.int_at("groups.size") == 6 and not reply.body.contains(`"comparable":false`)
    expect reply.text_at("verdict") == "not_enough_distance"
    expect reply.json_at("candidate.km") == "120000.0"
      and reply.json_at("candidate.counted_km") == "25000.0"
  })
}

// Each of 200 cars drives until December. `faults` gives the days on which one on 1.0 has a fault.
fn drive_until_december(faults: fn(Int) -> List<Text>) {
  send(start_cars("B", 100, "2.0"), [reading(2, on("12-01"), 11_000)])
  for i, car in start_cars("A", 100, "1.0") {
    days = faults(i)
    log = List.filled_by(days.size, at => fault(2 + at, on(days[at]), "P1"))
    send([car], log + [reading(2 + days.size, on("12-01"), 11_000)])
  }
}

test "one car's episodes are weak evidence, even over many months" {
  days = List.filled_by(110, i => "{(1 + i / 10).zero_pad(2)}-{(2 + i % 10 * 2).zero_pad(2)}")
  with_server(() => {
    drive_until_december(car => if car == 0 { days } else { [] })
    for reply in [compared(), matched()] {
      expect reply.int_at("baseline.episodes") == 110
        and reply.text_at("verdict") == "no_clear_difference"
    }
  })
}

test "an episode in each of many cars is strong evidence" {
  with_server(() => {
    drive_until_december(car => ["{(1 + car / 10).zero_pad(2)}-10"])
    expect matched().text_at("verdict") == "candidate_better"
  })
}

test "only months can be matched" {
  with_server(() => {
    for unit in ["week", "Month", ""] { expect compared("&match={unit}").status() == 400 }
  })
}
