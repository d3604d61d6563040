// Reading a saved game, whose text may be damaged.
part of progress

// Reads a saved game, and keeps what it can of one that has a bad value somewhere.
pub fn Progress.read(text: Str) -> Progress? {
  if json.try_decode<Progress>(text) is some(whole) { return whole }
  saved = json.parse(text) catch _ { return none }
  records = try saved.at("records").as_list()
  Progress {
    last_ride: ride_number(saved.at("last_ride")) else 1,
    records: records.filter_map(record => read_record(record)),
  }
}

// A record whose seats or turns can't be read still has its star and its help.
fn read_record(saved: json.Node) -> Record? {
  saved.decode<Record>() catch _ {
    Record {
      ride: try ride_number(saved.at("ride")),
      has_passed: saved.at("has_passed").as_bool() == true,
      is_gold: saved.at("is_gold").as_bool() == true,
      is_helped: saved.at("is_helped").as_bool(),
      try_number: saved.at("try_number").as_int() else 0,
    }
  }
}

fn ride_number(saved: json.Node) -> RideNumber? { RideNumber.of(try saved.as_int()) }
