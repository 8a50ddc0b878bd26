// Starts the server on totals that older builds saved.
import bytes
import codec
import server/rules
import server/saved_state
import server/saved_state_disk
import server/scenarios { kill, run_command, start }
import /src/ledger { Ledger }
import /src/main
import /src/state { database }
import ./helpers/comparisons { compared, comparison_path }
import ./helpers/fleets { roll_out, start_cars }
import ./helpers/scenes { admin, admin_setting, fault, install, on_day, reading, send }

// The row that the build of counting edition 4 wrote for each car of `roll_out(50)`.
table edition_4_row(car: Int) -> Str {
  0..=19    => "iZ4ikC7RPl9OMqP0tzrLfu10+GBDMS4whwAN/zg8ZE93m4zpuZHS4ABAGSBOgrgV5ugZECdDMS4wZMHVHMBL6wDB5uhDMS4wGSBOHgBgwybrSwaDlBfSNHOdYoO6PMWV5ujgQlAxQzEuMAFgYoO6PMWV5ujgQlAxQzEuMILCcUXkHgBAx+9sSgaClyRfTgICQzEuMGBgHgBgwybrSwYF"
  20..=99   => "iZ4ikC7RPl9OMqP0tzrLfu10+GBDMS4whwAN/zg8ZE93m4zpuZHS4ABAGSBOgrgV5ugZECdDMS4wZMHVHMBL6wDB5uhDMS4wGSBOHgBgwybrSwaDlBfSNHOdYGBig7o8xZXm6OBCUDFDMS4wgsJxReQeAKCyUv1HBoKXJF9OAQFDMS4wYGAeAGDDJutLBgQ="
  100..=149 => "iZ4ikC7RPl9OMqP0tzrLfu10+GBDMi4whwAN/zg8ZE93m4zpuZHS4ABAGSBOgrgV5ugZECdDMi4wZsHVHMBL6wDB5uhDMS4wGRAnweboQzIuMBkQJx4AYMMm60sGg5QX0jRznWKDujzFlebo4EJQMUMyLjABYGSDujzFlebo4EJQMUMxLjCCwnFF5B4AoLJS/UcGgpckX04BAYO6PMWV5ujgQlAxQzIuMILCcUXkHgBAx+9sSgaClyRfTgEBQzIuMGBgHgBgwybrSwYF"
  else      => "iZ4ikC7RPl9OMqP0tzrLfu10+GBDMi4whwAN/zg8ZE93m4zpuZHS4ABAGSBOgrgV5ugZECdDMi4wZsHVHMBL6wDB5uhDMS4wGRAnweboQzIuMBkQJx4AYMMm60sGg5QX0jRznWBgYoO6PMWV5ujgQlAxQzEuMILCcUXkHgCgslL9RwaClyRfTgEBQzIuMGBgHgBgwybrSwYE"
}

// The row that the build of edition 5 wrote for each car of `update_without_km`.
table edition_5_row(car: Int) -> Str {
  0..=99    => "iZ4ikC7RPl9OMqM6y6zPfu10+GBDMi4wiAAN/zg8ZE93m4yQnum5kdLgAEAZIE6DuBXm6Bj8GQQpQzIuMKICubh/0BmIExn4XhmUERn5XmRDMS4woQK5uH/QGYgTGfheQzIuMKICubh/0BmIExn4XhmUERn5XmjB1RzAS+sAweboQzEuMBmIE8HVHMDAnhl8FcHm6EMyLjAZHCUeAEDH72xKBoOXF5uMc51gYGKDujzFlebo4EJQMUMxLjCCwnF64h4AAIpwEUgGoQOXJF9Of9ABARn4XkMyLjBgYB4AQMfvbEoGBQ=="
  100..=399 => "iZ4ikC7RPl9OMqM6y6zPfu10+GBDMi4wiAAN/zg8ZE93m4yQnum5kdLgAEAZIE6DuBXm6Bj8GZg6QzIuMKICubh/0Bn0ARn4XhmUERn5XmJDMi4wogK5uH/QGYgTGfheGZQRGfleZsHVHMBL6wDB1RzAwJ4ZBCnB5uhDMi4wGRwlHgBAx+9sSgaDlxebjHOdYGBig7o8xZXm6OBCUDFDMi4wgsJxeuIeAIBdxaNJBqEDlyRfTn/QAQEZ+F5DMi4wYGAeAEDH72xKBgU="
  else      => "iZ4ikC7RPl9OMqM6y6zPfu10+GBDMi4wiAAN/zg8ZE93m4yQnum5kdLgAEAZIE6DuBXm6Bj8GQQpQzIuMKICubh/0BmIExn4XhmUERn5XmJDMi4wogK5uH/QGYgTGfheGZQRGfleZsHVHMBL6wDB1RzAwJ4ZBCnB5uhDMi4wGRwlHgBAx+9sSgaDlxebjHOdYGBgQzIuMGBgHgBAx+9sSgYE"
}

table OldBuild | edition: Int | cars: Int {
  edition_4    | 4            | 200
  edition_5    | 5            | 1000
}

fn OldBuild.row(self, car: Int) -> Text {
  match self {
    :edition_4 => edition_4_row(car)
    :edition_5 => edition_5_row(car)
  }
}

// Leaves every ledger as the build that it's named for saved it.
fn save_old_rows(name: Str) -> u8 {
  build = OldBuild.from_name(name) else panic("there's no such build")
  {
    with saved_state.Store = saved_state_disk.open(database) {
      for car in 0..build.cars {
        row = codec.from_base64(build.row(car)) else return 1
        totals = bytes.read_row<Ledger>(row) else return 1
        database.change(rules.no_caller(), (state, tx) => {
          saved_state.act_as(edit tx, "vehicle:V{car}")  // as in an upload
          state.counting_edition = build.edition
          state.ledgers.put("V{car}", totals)
        })
      }
    }
  } catch _ {
    return 1
  }

  0
}

test "older data gets its months with nothing uploaded again" with scenarios {
  scenarios.run(main.main, settings: [admin_setting], other_programs: save_old_rows, () => {
    _ = roll_out(50)
    options = ["", "&match=month", "&first_month=2026-02", "&last_month=2026-01"]
    answers = options.map(it => compared(it).body)
    kill()
    expect run_command("", program: OldBuild.edition_4.name).exit_code == 0
    start([])

    expect options.map(it => compared(it).body) == answers
    expect admin().get("/faults?first_month=2026-02&version=1.0").json_at("faults")
      == `[{"version":"1.0","code":"P1","component":null,"vehicles":20,"episodes":20,"rated_episodes":20,"version_episodes":20,"share_percent":100.0}]`
  })
}

// Of 1,000 cars, 100 have a fault on 1.0, and 300 others on 2.0.
fn update_without_km() {
  for i, car in start_cars("V", 1000, "1.0") {
    var log = List<Text>()
    if i < 100 { log.push(fault(2, on_day(10), "P1", 500)) }
    log.push(install(log.size + 2, on_day(20), "2.0", none))
    log.push(reading(log.size + 2, on_day(21), 1050))
    if 100 <= i < 400 { log.push(fault(4, on_day(30), "P1", 1500)) }
    send([car], log + [reading(log.size + 2, on_day(40), 2000)])
  }
}

test "a version gets no distance from its faults' km, in new data or old" with scenarios {
  set_time_limit(120s)
  scenarios.run(main.main, settings: [admin_setting], other_programs: save_old_rows, () => {
    update_without_km()
    paths = [Text("/fleet"), "/faults", "{comparison_path}", "{comparison_path}&match=month"]
    answers = paths.map(it => admin().get(it).body)
    expect compared().text_at("verdict") == "not_enough_distance"
    fleet = admin().get("/fleet")
    expect fleet.json_at("distance.assigned_km") == `{"2.0":950000.0}`
    expect fleet.json_at("distance.uncertain_km")
      == `{"before_first_reading":0.0,"version_changed":1050000.0}`

    kill()
    expect run_command("", program: OldBuild.edition_5.name).exit_code == 0
    start([])
    expect paths.map(it => admin().get(it).body) == answers
  })
}
