// Comparisons that are narrowed to some months.
import server/scenarios
import ./helpers/comparisons { compared }
import ./helpers/fleets { roll_out }
import ./helpers/scenes { admin, install, on, reading, send, vehicle, with_server }

with scenarios

test "a worse version wins on the baseline's hard January, unless the period leaves that out" {
  with_server(() => {
    _ = roll_out(50)
    expect compared().text_at("verdict") == "candidate_better"
    expect compared("&first_month=2026-01&last_month=2026-03").body == compared().body

    february = compared("&first_month=2026-02")
    expect february.text_at("verdict") == "baseline_better"
    expect february.json_at("ratio.estimate") == "2.5"
    expect february.int_at("groups.size") == 1 and not february.body.contains("month")
    for period in ["&last_month=2026-01", "&first_month=2030-01"] {
      expect compared(period).text_at("verdict") == "not_enough_distance"
    }
  })
}

test "a gap counts once, in full, in any period that it touches" {
  with_server(() => {
    send([vehicle("V1")], [install(1, on("01-20"), "2.0", 0), reading(4, on("03-10"), 900)])
    for period in [
      "&first_month=2026-02", "&last_month=2026-01", "&first_month=2026-02&last_month=2026-02",
    ] {
      expect compared(period).int_at("groups.0.candidate.possibly_missing") == 2
    }

    for period in ["&first_month=2026-04", "&last_month=2025-12"] {
      expect compared(period).int_at("groups.size") == 0
    }
  })
}

test "a car whose only stretch was taken back is listed just in a period that covers it all" {
  with_server(() => {
    send(
      [vehicle("V1")],
      [
        install(1, on("01-20"), "2.0", 0),
        reading(2, on("03-10"), 900),
        reading(3, on("03-11"), 800),
      ],
    )
    expect compared().int_at("groups.size") == 1
    expect compared("&first_month=2026-01").body == compared().body
    expect compared("&first_month=2026-02").int_at("groups.size") == 0
  })
}

test "a malformed or backward period is refused on both routes" {
  with_server(() => {
    for period in [
      "first_month=2026-13", "first_month=2026-2", "last_month=2026-02-01", "last_month=",
      "first_month=2026-03&last_month=2026-02",
    ] {
      expect compared("&{period}").status() == 400
        and admin().get("/faults?{period}").status() == 400
    }
  })
}
