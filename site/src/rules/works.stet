// What the railway can build, and what difference it makes.
import json { Json }
import ./crowds { Crowd }
import ./trips { Rig }

pub type Site = line | hilltop | harbor

pub table Work | label: Str       | site: Site | dollars: Size {
  cistern      | "Stone cistern"  | :line      | 25
  basin        | "Deep basin"     | :line      | 90
  mill_pond    | "Mill pond"      | :line      | 200
  long_cars    | "Long cars"      | :line      | 70
  saloon_cars  | "Saloon cars"    | :line      | 260
  return_tank  | "Return tank"    | :line      | 100
  bearings     | "Ball bearings"  | :line      | 120
  bakehouse    | "Bakehouse"      | :hilltop   | 60
  tea_garden   | "Tea garden"     | :hilltop   | 90
  observatory  | "Observatory"    | :hilltop   | 220
  market       | "Market hall"    | :harbor    | 110
  sea_baths    | "Sea baths"      | :harbor    | 50
  pavilion     | "Dance pavilion" | :harbor    | 140
}

pub Work is Json

pub fn Work.price(self) -> Int { @dollars * 100 }

// The work that has to be built first.
pub fn Work.follows(self) -> Work? {
  match self {
    :basin => :cistern
    :mill_pond => :basin
    :saloon_cars => :long_cars
    else => none
  }
}

// The attraction that doubles this crowd.
pub fn attraction_for(crowd: Crowd) -> Work? {
  match crowd {
    :bread => :bakehouse
    :tea_parties => :tea_garden
    :sightseers => :observatory
    :shoppers | :baskets => :market
    :bathers | :children => :sea_baths
    :dancers => :pavilion
    :dockers | :dockers_home | :stone | :fish => none
  }
}

pub fn reservoir_capacity(built: [Work]) -> Size {
  if built.has(:mill_pond) { return 900 }
  if built.has(:basin) { return 450 }
  if built.has(:cistern) { return 200 }
  80
}

pub fn rig(built: [Work]) -> Rig {
  places = if built.has(:saloon_cars) { 20 } else if built.has(:long_cars) { 12 } else { 6 }
  tank = places * 5
  Rig {
    places,
    tank,
    return_tank: if built.has(:return_tank) { tank } else { 0 },
    margin_kg: if built.has(:bearings) { 60 } else { 120 },
  }
}
