// Who is calling, and what they may do.
import codec
import error
import json { Json }
import server/auth
import server/config
import server/http
import server/verbs
import ./names { Name, Vin }
import ./state { Component, database }

pub table Role | rank: Int {
  vehicle      | 0
  supplier     | 1
  engineer     | 2
}

// Admins are listed in a setting, so no stored key has this rank.
pub const admin_rank = 3

pub type Admin = http.Staff<Text>
pub type Engineer = verbs.HasRole<Text, 2>  // or an admin

// Whom a key belongs to. A vehicle's name is its VIN. One holder may have several keys, so that a
// key can be replaced without a pause.
pub data Holder is Json { role: Role, name: Name }

pub fn Holder.caller_id(self) -> Text { "{@role.name}:{@name}" }

pub fn sign_in(admins: config.Tokens, request: http.SignInRequest) -> auth.SignIn<Text> {
  if auth.verify_token(request.bearer(), admins) is some(proof) {
    return auth.by_proof(proof, admin_rank)
  }

  auth.by_hash(request.bearer(), hash => {
    (_, key) = database.state().keys.find(it => it.hash, codec.hex(hash)) else return :unknown
    :found(key.holder.caller_id(), key.holder.role.rank)
  })
}

pub fn is_vehicle(caller_id: Str, vin: Vin) -> Bool {
  caller_id == Holder { role: :vehicle, name: vin }.caller_id()
}

// The vehicle that the path names, signed in with a key of its own.
pub check Vehicle { pub caller: http.SignedIn<Text>, pub vin: Vin }

pub data VehiclePath { vin: Vin }

pub Vehicle is verbs.Caller<Text> {
  checks = ["is the vehicle"]
  fn admit(take by: http.SignedIn<Text>, path: VehiclePath, edit _tx: verbs.NoDatabase) -> Vehicle {
    if not is_vehicle(by.id, path.vin) { fail error.forbidden() }
    Vehicle { caller: by, vin: path.vin }
  }
}

// Someone who may read about faults. `supplier` is none for an engineer or an admin.
pub check Reader { pub supplier: Text? }

pub Reader is verbs.Caller<Text> {
  checks = ["not a vehicle"]
  role = Role.supplier.rank
  fn admit(take by: http.SignedIn<Text>, _given: (), edit _tx: verbs.NoDatabase) -> Reader {
    if by.role >= Role.engineer.rank { return Reader { supplier: none } }
    name = by.id.strip_prefix("{Role.supplier.name}:") else panic("only a supplier has this rank")
    Reader { supplier: name }
  }
}

pub fn Reader.may_see(self, component: Component) -> Bool {
  name = @supplier else return true
  name == component.supplier
}
