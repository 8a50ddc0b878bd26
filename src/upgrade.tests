// Starts the server on totals that were saved before there were months.
import bytes
import codec
import server/rules
import server/saved_state
import server/saved_state_disk
import server/scenarios { kill, run_command, start }
import ./ledger { Ledger }
import ./main
import ./rollout { compared, roll_out }
import ./scenes { admin, admin_setting }
import ./state { database }

// The row that the build of counting edition 4 wrote for each car of `roll_out(50)`.
table old_row(car: Int) -> Str {
  0..=19    => "iZ4ikC7RPl9OMqP0tzrLfu10+GBDMS4whwAN/zg8ZE93m4zpuZHS4ABAGSBOgrgV5ugZECdDMS4wZMHVHMBL6wDB5uhDMS4wGSBOHgBgwybrSwaDlBfSNHOdYoO6PMWV5ujgQlAxQzEuMAFgYoO6PMWV5ujgQlAxQzEuMILCcUXkHgBAx+9sSgaClyRfTgICQzEuMGBgHgBgwybrSwYF"
  20..=99   => "iZ4ikC7RPl9OMqP0tzrLfu10+GBDMS4whwAN/zg8ZE93m4zpuZHS4ABAGSBOgrgV5ugZECdDMS4wZMHVHMBL6wDB5uhDMS4wGSBOHgBgwybrSwaDlBfSNHOdYGBig7o8xZXm6OBCUDFDMS4wgsJxReQeAKCyUv1HBoKXJF9OAQFDMS4wYGAeAGDDJutLBgQ="
  100..=149 => "iZ4ikC7RPl9OMqP0tzrLfu10+GBDMi4whwAN/zg8ZE93m4zpuZHS4ABAGSBOgrgV5ugZECdDMi4wZsHVHMBL6wDB5uhDMS4wGRAnweboQzIuMBkQJx4AYMMm60sGg5QX0jRznWKDujzFlebo4EJQMUMyLjABYGSDujzFlebo4EJQMUMxLjCCwnFF5B4AoLJS/UcGgpckX04BAYO6PMWV5ujgQlAxQzIuMILCcUXkHgBAx+9sSgaClyRfTgEBQzIuMGBgHgBgwybrSwYF"
  else      => "iZ4ikC7RPl9OMqP0tzrLfu10+GBDMi4whwAN/zg8ZE93m4zpuZHS4ABAGSBOgrgV5ugZECdDMi4wZsHVHMBL6wDB5uhDMS4wGRAnweboQzIuMBkQJx4AYMMm60sGg5QX0jRznWBgYoO6PMWV5ujgQlAxQzEuMILCcUXkHgCgslL9RwaClyRfTgEBQzIuMGBgHgBgwybrSwYE"
}

fn save_old_rows(_name: Str) -> u8 {
  {
    with saved_state.Store = saved_state_disk.open(database) {
      for car in 0..200 {
        row = codec.from_base64(old_row(car)) else return 1
        totals = bytes.read_row<Ledger>(row) else return 1
        database.change(rules.no_caller(), (state, tx) => {
          saved_state.act_as(edit tx, "vehicle:V{car}")  // as in an upload
          state.counting_edition = 4
          state.ledgers.put("V{car}", totals)
        })
      }
    }
  } catch _ {
    return 1
  }

  0
}

test "older data gets its months with nothing uploaded again" with scenarios {
  scenarios.run(main.main, settings: [admin_setting], other_programs: save_old_rows, () => {
    _ = roll_out(50)
    options = ["", "&match=month", "&first_month=2026-02", "&last_month=2026-01"]
    answers = options.map(it => compared(it).body)
    kill()
    expect run_command("", program: "old").exit_code == 0
    start([])

    expect options.map(it => compared(it).body) == answers
    expect admin().get("/faults?first_month=2026-02&version=1.0").json_at("faults")
      == `[{"version":"1.0","code":"P1","component":null,"vehicles":20,"episodes":20,"rated_episodes":20,"version_episodes":20,"share_percent":100.0}]`
  })
}
