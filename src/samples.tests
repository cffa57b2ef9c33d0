// Builds representatives and accounts for tests. Places are in km east and north of where the
// equator meets the prime meridian.
import random
import ./geo { Place }
import ./roster { Account, Amount, Holder, Quantity, Rep }

const km_per_degree = 111.19508

// Few values, so that ties are common, and extreme ones.
pub table Spot | east_km: F64 {
  here         | 0.0
  next_door    | 0.0001
  near         | 10.0
  opposite     | 20_015.0
}

pub table Load | amount: Quantity {
  zero         | 0
  least        | 0.0001
  one          | 1
  few          | 3
  huge         | 1_000_000_000
}

pub fn place(east: F64, north: F64 = 0.0) -> Place {
  Place.at(north / km_per_degree, east / km_per_degree)
}

// Anywhere in a square whose southwest corner is at `place(west)`. README.md's figures rest on the
// lists that the tests draw, so keep the order in which they take numbers from `rng`.
pub fn drawn_place(side_km: F64, edit rng: random.Rng, west: F64 = 0.0) -> Place {
  place(west + side_km * rng.float(), side_km * rng.float())
}

pub fn drawn_workload(edit rng: random.Rng) -> Quantity { Quantity(1 + rng.below(30)) }

pub fn rep(east: F64, capacity: Amount = 1) -> Rep {
  Rep { id: "rep", base: place(east), capacity }
}

pub fn account(east: F64, workload: Amount = 1, holder: Holder = :nobody) -> Account {
  Account { id: "account", customer: none, place: place(east), workload, holder }
}

pub fn branch(customer: Str, holder: Holder = :nobody) -> Account {
  Account { ..account(0.0, 1, holder), customer: Text(customer) }
}

// These two take degrees, as the files do.
pub fn rep_at(lat: F64, lon: F64, capacity: Amount) -> Rep {
  Rep { id: "rep", base: Place.at(lat, lon), capacity }
}

pub fn account_at(lat: F64, lon: F64, workload: Amount, holder: Holder = :nobody) -> Account {
  Account { ..account(0.0, workload, holder), place: Place.at(lat, lon) }
}
