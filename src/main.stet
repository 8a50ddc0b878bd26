// Compares vehicle software versions by faults per distance driven.

import cores
import settings
import system
import server/config
import server/http
import server/saved_state
import server/saved_state_disk
import ./access
import ./api_keys
import ./components
import ./distance
import ./faults
import ./state { database }
import ./uploads
import ./vehicles

fn add_routes(edit router: http.Router<Text>) {
  api_keys.add_routes(edit router)
  components.add_routes(edit router)
  distance.add_routes(edit router)
  faults.add_routes(edit router)
  uploads.add_routes(edit router)
  vehicles.add_routes(edit router)
  router.health("/healthz", () => true)
}

fn main() {
  system.private_file_modes()  // so that this machine's other users can't read what it saves
  host = settings.host("HOST") else "127.0.0.1"
  port = settings.port("PORT") else 8080
  admins = config.tokens_from_env("ADMIN_TOKENS")
  http_config = http.Config {
    max_body: 65_536,
    staff_role: access.admin_rank,
    logged_params: ["id", "name", "vin"],
  }

  // Check the settings first, since opening the data may upgrade it, and that can't be undone.
  http_config.validate(host)
  with saved_state.Store = saved_state_disk.open(database) {
    cores.each(config.core_count(port), _ => {
      http.serve(
        host,
        port,
        http_config,
        request => access.sign_in(admins, request),
        http.coded_errors,
        add_routes,
        store: database.upkeep(),
      )
    })
  }
}
