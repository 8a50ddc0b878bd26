// The fleet's register.
import json { Json }
import server/http { Request, Response }
import server/verbs { Verbs }
import ./access { Admin }
import ./names { Name, Vin }
import ./state { ModelAndClimate, database }

pub fn add_routes(edit router: http.Router<Text>) {
  router.write("PUT /vehicles/:vin", put_vehicle)
}

data Registration is Json { model: Name, climate: Name }

// Adds a vehicle, or corrects its model and climate.
fn put_vehicle(admin: Admin, request: Request, vin: Vin, sent: Registration) -> Response {
  database.write(request, admin, (state, _) => {
    status: u16 = if state.vehicles.has(vin) { 200 } else { 201 }
    state.vehicles.put(vin, ModelAndClimate { model: sent.model, climate: sent.climate })
    http.json_of(status, sent)
  })
}
