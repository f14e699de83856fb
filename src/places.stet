// Limits how many connections each vendor has signed in, so that one can't crowd out the rest.
must only panic explicitly  // A panic in a shared edit would end the server.

const max_per_vendor = 20

pub shared port Places = Occupancy { enter, leave }

// One connection's place. It's freed when it's dropped, even by a panic or a limit.
pub unique type Place { pub readonly vendor: Text, id: Int } cleanup Places.leave(vendor, id)

pub type Occupancy { taken: Map<Text, Set<Int>> = Map(), last_id: Int = 0 }
  // No vendor has more than 20 places, and the next id is above all that are in use.
  claim every _, ids in @taken {
    ids.size <= 20 and every id in ids { id <= @last_id }
  }

pub fn Occupancy.new() -> Occupancy { Occupancy {} }

fn Occupancy.enter(edit self, vendor: Str) -> Place? {
  // **A vendor gets a place** just if it has fewer than 20, and that place is counted.
  claim (result is not none) == ((old self).count(vendor) < 20)
  claim if result is some(place) {
    place.vendor == vendor
      and @holds(vendor, place.id)
      and @count(vendor) == (old self).count(vendor) + 1
  }

  claim every name: Text {
    every id: Int {
      @holds(name, id)
        == ((old self).holds(name, id)
          or (name == vendor and result is some(place) and place.id == id))
    }
  }

  edit ids = @taken.get_or_insert(vendor, Set())
  if ids.size >= max_per_vendor { return none }
  @last_id += 1
  ids.add(@last_id)
  Place { vendor, id: @last_id }
}

// This goes by the id, since a cleanup may run twice.
fn Occupancy.leave(edit self, vendor: Str, freed: Int) {
  claim every name: Text {
    every id: Int {
      @holds(name, id) == ((old self).holds(name, id) and (name != vendor or id != freed))
    }
  }

  if edit @taken.get(vendor) is some(ids) { ids.swap_remove(freed) }
}

spec fn Occupancy.count(self, vendor: Str) -> Int { @taken.get(vendor)?.size else 0 }

spec fn Occupancy.holds(self, vendor: Str, id: Int) -> Bool {
  @taken.get(vendor) is some(ids) and ids.has(id)
}
