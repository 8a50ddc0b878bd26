import server/scenarios { anonymous }
import ./tests/helpers/comparisons { comparison_path }
import ./tests/helpers/scenes { admin, client, vehicle, with_server }

with scenarios

test "a misspelled option is refused by name, after the caller is checked" {
  with_server(() => {
    for (misspelled, name) in [
      (Text("{comparison_path}&matching=month"), "matching"),
      ("/faults?cod=P1", "cod"),
      ("/fleet?first_month=2026-02", "first_month"),
    ] {
      reply = admin().get(misspelled)
      expect reply.status() == 400 and reply.text_at("message").contains(name)
      expect anonymous().get(misspelled).status() == 401
    }

    expect client("supplier", "acme").get("/fleet?first_month=2026-02").status() == 403
  })
}

test "the fault list ignores match, and the health check ignores every option" {
  with_server(() => {
    for options in ["match=month", "match=week", "match=", "match=month&match=month"] {
      expect admin().get("/faults?{options}").status() == 200
    }

    expect anonymous().get("/healthz?x=1").status() == 200
  })
}

// Every GET route but the health check, with what README.md says that it takes.
const routes: List<(Text, List<Text>)> = [
  (
    "/comparison",
    [
      "baseline=a", "candidate=b", "component=", "code=P1", "first_month=2026-01",
      "last_month=2026-02", "match=month",
    ],
  ),
  (
    "/faults",
    [
      "version=a", "component=", "code=P1", "first_month=2026-01", "last_month=2026-02", "skip=1",
      "limit=1", "match=month",
    ],
  ),
  ("/components", ["from=", "limit=1"]),
  ("/keys", ["from=", "limit=1"]),
  ("/vehicles/V1/events", ["from=", "limit=1"]),
  ("/vehicles/V1", []),
  ("/fleet", []),
]

fn expect_refused(target: Str, name: Str) {
  reply = admin().get(target)
  expect reply.status() == 400 and reply.text_at("error") == "unknown_option"
  expect reply.text_at("field") == name and reply.text_at("message").contains(name)
}

test "each route takes its own options, and refuses every other route's" {
  with_server(() => {
    _ = vehicle("V1")
    for (route, taken) in routes {
      own = taken.join("&")
      expect admin().get("{route}?{own}").status() == 200
      for option in routes.flat_map(it => it.1).filter(it => not taken.has(it)) {
        expect_refused("{route}?{own}&{option}", option.cut('=').0)
      }
    }
  })
}

type Letter = Int where 0 <= it < 26
type Word = List<Letter> where 1 <= it.size <= 12

test "a made-up option is named wherever it stands, even if others are missing or wrong" (
  word: Word,
) {
  set_time_limit(120s)
  name = "X" + word.map(it => "{Char(u8(Int('a') + it))}").join("")
  with_server(() => {
    for (route, taken) in routes {
      own = taken.join("&")
      for query in ["{name}", "{name}=", "{name}=1&{own}", "%58{name[1..]}=1&limit=0&{name}=2"] {
        expect_refused("{route}?{query}", name)
      }
    }
  })
}

test "an option's name may be percent-encoded, and is then still applied" {
  with_server(() => {
    expect admin().get("/faults?%6Cimit=1&&").status() == 200
    expect admin().get("/faults?%6Cimit=0").text_at("field") == "limit"
  })
}

test "only the first unknown option is named" {
  with_server(() => {
    expect_refused("/faults?zzz=1&aaa=2", "zzz")
    expect not admin().get("/faults?zzz=1&aaa=2").body.contains("aaa")
  })
}

test "a route that writes ignores its query" {
  with_server(() => {
    expect admin().put("/vehicles/V1?zzz=1", `{"model":"hatch","climate":"mild"}`).status() == 201
  })
}
