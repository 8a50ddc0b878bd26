import server/saved_state
import server/saved_state_disk
import server/scenarios { kill, run_command, start }
import ./events { Event }
import ./main
import ./tests/helpers/scenes { admin, admin_setting, fault, install, reading, send, vehicle }

with scenarios

type Overlooked = everything | faults | gaps

fn Overlooked.total_of(self, log: [Event]) -> Ledger {
  Ledger.of(match self {
    :everything => List<Event>()
    :faults =>
      log.map(it => if it.kind is :fault(_) { Event { ..it, kind: :odometer } } else { it })
    :gaps => List.filled_by(log.size, i => Event { ..log[i], seq: i + 1 })
  })
}

// Leaves the ledger of V2 as a build would have that overlooked what it's named for.
fn miscount(name: Str) -> u8 {
  overlooked = Overlooked.from_name(name) else panic("there's no such build")
  {
    with saved_state.Store = saved_state_disk.open(database) {
      database.change(rules.no_caller(), (state, tx) => {
        saved_state.act_as(edit tx, "vehicle:V2")  // as in an upload
        state.counting_edition = counting_edition - 1
        state.ledgers.put("V2", overlooked.total_of(state.events.all().under("V2").values()))
      })
    }
  } catch _ {
    return 1
  }

  0
}

// Gives two cars this log, and runs `check` after an upgrade from that build.
fn after_upgrade(overlooked: Overlooked, log: [Text], check: fn()) {
  scenarios.run(main.main, settings: [admin_setting], other_programs: miscount, () => {
    send([vehicle("V1"), vehicle("V2")], log)
    kill()
    expect run_command("", program: overlooked.name).exit_code == 0
    start([])
    check()
  })
}

test "a ledger that an older build counted wrongly is counted again at the start" {
  after_upgrade(:everything, [install(1, 0, "a", 0), reading(2, 5, 70)], () => {
    expect admin().get("/fleet").json_at("distance.assigned_km") == `{"a":140.0}`
  })
}

test "so is one that has the right distance, but lacks an episode" {
  after_upgrade(:faults, [install(1, 0, "a", 0), fault(2, 1, "P1"), reading(3, 5, 70)], () => {
    expect admin().get("/faults").int_at("faults.0.episodes") == 2
  })
}

test "so is one that only lacks a gap" {
  after_upgrade(:gaps, [install(1, 0, "a", none), install(3, 0, "a", 0), reading(4, 5, 70)], () => {
    reply = admin().get("/comparison?baseline=a&candidate=b")
    expect reply.int_at("groups.0.baseline.possibly_missing") == 2
  })
}
