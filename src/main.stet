// Compares vehicle software versions by faults per distance driven.

import cores
import settings
import system
import server/config
import server/http
import server/saved_state
import server/saved_state_disk
import ./access
import ./api_keys
import ./comparison
import ./components
import ./distance
import ./faults
import ./mileage { Km }
import ./options
import ./privacy
import ./recount
import ./state { database }
import ./uploads
import ./vehicles
import ./verdict { Required }

// Unless it writes, a route only answers once it has checked the names of the request's options.
claim before http.route_answers(_, _, answer) inside http.run_route {
  if answer is :passed(_) {
    options.allow_only returned _ or saved_state.Database.write called
  }
}

fn add_routes(edit router: http.Router<Text>) {
  api_keys.add_routes(edit router)
  comparison.add_routes(edit router)
  components.add_routes(edit router)
  distance.add_routes(edit router)
  faults.add_routes(edit router)
  uploads.add_routes(edit router)
  vehicles.add_routes(edit router)
  router.health("/healthz", () => true)
}

fn required_distance() -> Required {
  Required {
    group_km: Km(settings.int("MIN_GROUP_KM", 1, 1_000_000_000_000) else 1000),
    total_km: Km(settings.int("MIN_TOTAL_KM", 1, 1_000_000_000_000) else 50_000),
    max_vehicle_km: Km(settings.int("MAX_VEHICLE_KM", 1, 1_000_000_000_000) else 5000),
  }
}

fn main() {
  system.private_file_modes()  // so that this machine's other users can't read what it saves
  host = settings.host("HOST") else "127.0.0.1"
  port = settings.port("PORT") else 8080
  admins = config.tokens_from_env("ADMIN_TOKENS")
  required = required_distance()
  http_config = http.Config {
    max_body: 65_536,
    staff_role: access.admin_rank,
    logged_params: ["id", "name", "vin"],
  }

  // Check the settings first, since opening the data may upgrade it, and that can't be undone.
  http_config.validate(host)
  with saved_state.Store = saved_state_disk.open(database),
      settings.Given = settings.give(required) {
    recount.update_ledgers()
    cores.each(config.core_count(port), _ => {
      http.serve(
        host,
        port,
        http_config,
        request => access.sign_in(admins, request),
        http.coded_errors,
        add_routes,
        store: database.upkeep(),
      )
    })
  }
}
