// Each fault's share of its version's episodes.
import server/scenarios { TestClient, kill, start }
import ./helpers/scenes {
  admin, client, define_component, fault, install, on, reading, send, vehicle, with_server,
}
import ./models/slow_shares { Choice, Episode, slow_share, versions }

with scenarios

fn shares(reader: TestClient, options: Str = "") -> List<Text> {
  reply = reader.get("/faults?{options}")
  List.filled_by(reply.int_at("faults.size"), i => {
    row = "faults.{i}"
    version = reply.json_at("{row}.version").replace(`"`, "")
    fraction = "{reply.int_at("{row}.episodes")} of {reply.int_at("{row}.version_episodes")}"
    "{reply.text_at("{row}.code")} on {version}: {fraction}, {reply.json_at("{row}.share_percent")}"
  })
}

fn set_up_fleet() {
  _ = define_component("engine", "acme", ["P1", "P2"])
  _ = define_component("doors", "bolt", ["B1"])
  send(
    [vehicle("A")],
    [
      install(1, on("01-01"), "1.0", 0),
      fault(2, on("01-05"), "P1"),
      fault(3, on("01-07"), "P1"),
      fault(4, on("01-09"), "P1"),
      fault(5, on("01-11"), "P2"),
      fault(6, on("02-05"), "B1"),
      fault(7, on("02-07"), "U9"),
      reading(8, on("03-01"), 1000),
    ],
  )

  send(
    [vehicle("B")],
    [
      install(1, on("01-01"), "1.0", 0),
      fault(2, on("02-05"), "P1"),
      fault(3, on("02-07"), "B1"),
      install(4, on("03-01"), "2.0", 1000),
      fault(5, on("03-05"), "P1"),
    ],
  )
}

test "a share is of all the version's episodes, rated or not, with or without a component" {
  with_server(() => {
    set_up_fleet()
    whole = shares(client("engineer", "ann"))
    expect whole == [
      "P1 on 1.0: 4 of 8, 50.0",
      "B1 on 1.0: 2 of 8, 25.0",
      "P1 on 2.0: 1 of 1, 100.0",
      "P2 on 1.0: 1 of 8, 12.5",
      "U9 on 1.0: 1 of 8, 12.5",
    ]

    expect shares(admin()) == whole
  })
}

test "narrowing or paging the list changes no share" {
  with_server(() => {
    set_up_fleet()
    ann = client("engineer", "ann")
    expect shares(ann, "code=B1") == ["B1 on 1.0: 2 of 8, 25.0"]
    expect shares(ann, "skip=1&limit=1") == ["B1 on 1.0: 2 of 8, 25.0"]
    expect shares(ann, "component=engine&version=1.0")
      == ["P1 on 1.0: 4 of 8, 50.0", "P2 on 1.0: 1 of 8, 12.5"]
  })
}

test "a period's shares cover just that period" {
  with_server(() => {
    set_up_fleet()
    ann = client("engineer", "ann")
    expect shares(ann, "first_month=2026-02&version=1.0")
      == ["B1 on 1.0: 2 of 4, 50.0", "P1 on 1.0: 1 of 4, 25.0", "U9 on 1.0: 1 of 4, 25.0"]
    expect shares(ann, "last_month=2026-01&code=P1") == ["P1 on 1.0: 3 of 4, 75.0"]
    expect shares(ann, "first_month=2026-04").is_empty()
  })
}

test "episodes with no version share a total of their own until their gap is filled" {
  with_server(() => {
    set_up_fleet()
    (ann, car) = (client("engineer", "ann"), vehicle("C"))
    send(
      [car],
      [install(1, on("03-01"), "2.0", 0), fault(3, on("03-05"), "P2"), fault(4, on("03-07"), "B1")],
    )
    expect shares(ann).filter(row => not row.contains("on 1.0"))
      == ["B1 on null: 1 of 2, 50.0", "P1 on 2.0: 1 of 1, 100.0", "P2 on null: 1 of 2, 50.0"]

    send([car], [reading(2, on("03-03"), 100)])
    filled = shares(ann)
    expect filled.filter(row => not row.contains("on 1.0"))
      == ["B1 on 2.0: 1 of 3, 33.3", "P1 on 2.0: 1 of 3, 33.3", "P2 on 2.0: 1 of 3, 33.3"]

    kill()
    start([])
    expect shares(ann) == filled
  })
}

test "a share's halves go up" {
  with_server(() => {
    car = vehicle("A")
    send([car], [install(1, on("01-01"), "1.0", 0)])
    send([car], List.filled_by(15, i => fault(2 + i, on("01-02") + 48 * i, "P1")))
    send([car], [fault(17, on("01-31"), "P2")])
    expect shares(client("engineer", "ann"))
      == ["P1 on 1.0: 15 of 16, 93.8", "P2 on 1.0: 1 of 16, 6.3"]
  })
}

test "a supplier's shares are of the episodes in all its own components, and no others" {
  with_server(() => {
    set_up_fleet()
    acme = client("supplier", "acme")
    expect shares(acme)
      == ["P1 on 1.0: 4 of 5, 80.0", "P1 on 2.0: 1 of 1, 100.0", "P2 on 1.0: 1 of 5, 20.0"]
    expect shares(acme, "code=P2") == ["P2 on 1.0: 1 of 5, 20.0"]
    expect shares(acme, "first_month=2026-02&version=1.0") == ["P1 on 1.0: 1 of 1, 100.0"]
    expect shares(client("supplier", "bolt")) == ["B1 on 1.0: 2 of 2, 100.0"]

    _ = define_component("doors", "acme", ["B1"])
    expect shares(acme, "component=doors") == ["B1 on 1.0: 2 of 7, 28.6"]
  })
}

type Draws = List<Episode> where it.size <= 12

const months: List<Text> = ["01", "02", "03"]

// Each is one episode, after an install of its own. A gap hides the version of a "null" one.
fn upload(faults: [Episode]) {
  for number in 0..3 {
    var log = List<Text>(), seq = 0
    for at, drawn in faults.filter(it => it.car == number).sorted_by(it => it.month) {
      hour = on("{months[drawn.month]}-01") + 48 * at
      has_gap = versions[drawn.version] == "null"
      log.push(install(seq + 1, hour, versions[if has_gap { at % 2 } else { drawn.version }], 0))
      seq += if has_gap { 3 } else { 2 }
      log.push(fault(seq, hour + 1, "P{drawn.code}"))
    }

    if not log.is_empty() { send([vehicle("V{number}")], log) }
  }
}

test "each reader's shares are a slow model's, however the list is narrowed" (
  faults: Draws,
  first: Choice,
  last: Choice,
) {
  set_time_limit(120s)
  (from, through) = (min(first, last), max(first, last))
  period = "first_month=2026-{months[from]}&last_month=2026-{months[through]}"
  with_server(() => {
    _ = define_component("engine", "acme", ["P0"])
    _ = define_component("doors", "acme", ["P1"])
    upload(faults)
    for (reader, last_code) in [(client("engineer", "ann"), 2), (client("supplier", "acme"), 1)] {
      counted = faults.filter(it => from <= it.month <= through and it.code <= last_code)
      for (options, listed) in [
        ("", counted),
        ("&version=b", counted.filter(it => it.version == 1)),
        ("&component=doors", counted.filter(it => it.code == 1)),
        ("&code=P0&version=a", counted.filter(it => it.code == 0 and it.version == 0)),
      ] {
        expect Set.of(shares(reader, "{period}{options}"))
          == Set.of(listed.map(row => slow_share(row, counted)))
      }

      expect shares(reader, "{period}&limit=2") + shares(reader, "{period}&skip=2")
        == shares(reader, period)
    }
  })
}
