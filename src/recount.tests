import server/saved_state
import server/saved_state_disk
import server/scenarios { kill, run_command, start }
import ./ledger { Ledger }
import ./main
import ./scenes { admin, admin_setting, install, reading, send, vehicle }

// Leaves the data as a build that counted wrongly would have.
fn miscount(_name: Str) -> u8 {
  {
    with saved_state.Store = saved_state_disk.open(database) {
      database.change(rules.no_caller(), (state, _) => state.counting_edition = 0)
      database.change(rules.no_caller(), (state, _) => state.ledgers.put("V2", Ledger.of([])))
    }
  } catch _ {
    return 1
  }

  0
}

test "a ledger that an older build counted wrongly is counted again at the start" with scenarios {
  scenarios.run(main.main, settings: [admin_setting], other_programs: miscount, () => {
    send([vehicle("V1"), vehicle("V2")], [install(1, 0, "a", 0), reading(2, 5, 70)])
    kill()
    expect run_command("", program: "older").exit_code == 0
    start([])
    expect admin().get("/fleet").json_at("distance.assigned_km") == `{"a":140.0}`
  })
}
