// Follows milk that should have been withheld from the tank into the trucks.

import ./holds { Hold, Time }
import ./names { Name }

pub data Collection { id: Name, at: Time }

// The hold's cow was milked into the tank while it applied.
pub data Breach { milking: Name, at: Time, hold: Hold }

// A collection that carried such milk, with its breaches in order of time.
pub data Load { collection: Collection, breaches: List<Breach> }

pub data Trace {
  loads: List<Load>,      // In order of time.
  in_tank: List<Breach>,  // No truck has come for this milk yet.
}

pub spec fn Trace.names(self, id: Name) -> Bool {
  any load in @loads { load.collection.id == id }
}

pub spec fn Trace.lists(self, breach: Breach) -> Bool {
  @in_tank.has(breach) or any load in @loads { load.breaches.has(breach) }
}

// Whether the cow's milk from that milking is listed, under a collection or as still in the tank.
pub spec fn Trace.reports(self, milking: Name, cow: Name) -> Bool {
  (any breach in @in_tank { breach.milking == milking and breach.hold.cow == cow })
    or any load in @loads {
      any breach in load.breaches { breach.milking == milking and breach.hold.cow == cow }
    }
}

// Whether it's all in order of time, with no collection named twice.
pub spec fn Trace.is_in_order(self) -> Bool {
  in_time_order(@in_tank, each => each.at)
    and (every load in @loads { in_time_order(load.breaches, each => each.at) })
    and every i in 0..@loads.size {
      every j in 0..i { comes_before(@loads[j].collection, @loads[i].collection) }
    }
}

pub spec fn in_time_order<T: Exact>(items: [T], time_of: fn(T) -> Moment) -> Bool {
  every i in 0..items.size {
    every j in 0..i { time_of(items[j]) <= time_of(items[i]) }
  }
}

spec fn comes_before(truck: Collection, other: Collection) -> Bool {
  (truck.at, truck.id) < (other.at, other.id)
}

// Milk stays in the tank until the next truck, however long after the hold that is. Trucks that
// come at the same moment share what's there.
pub spec fn carries(collections: [Collection], truck: Collection, milked_at: Moment) -> Bool {
  milked_at <= truck.at and not any other in collections { milked_at <= other.at < truck.at }
}

// Gives each breach to the collection that took its milk.
pub fn follow(breaches: [Breach], collections: [Collection]) -> Trace {
  claim every load in result.loads {
    collections.has(load.collection) and load.breaches.size > 0 and every breach: Breach {
      load.breaches.has(breach)
        == (breaches.has(breach) and carries(collections, load.collection, breach.at))
    }
  }

  claim every truck in collections {
    every breach in breaches {
      if carries(collections, truck, breach.at) {
        any load in result.loads { load.collection == truck and load.breaches.has(breach) }
      }
    }
  }

  claim every breach: Breach {
    result.in_tank.has(breach)
      == (breaches.has(breach) and every truck in collections { truck.at < breach.at })
  }

  claim every breach in breaches { result.lists(breach) } by {
    first_truck_carries(collections, breach.at)
  }

  claim if collections.all_distinct(truck => truck.id) { result.is_in_order() }

  // The names break ties, so that a trace doesn't depend on the order of entry.
  trucks = collections.sorted_by(truck => (truck.at, truck.id))
  milk =
    breaches.sorted_by(breach => (breach.at, breach.milking, breach.hold.cow, breach.hold.entry))

  proof permutation_distinct(collections, trucks, truck => truck.id)
  var loads = List<Load>()
  for done, truck in trucks {
    invariant every earlier in trucks[..done] {
      every breach in milk {
        if carries(trucks, earlier, breach.at) {
          any load in loads { load.collection == earlier and load.breaches.has(breach) }
        }
      }
    }

    invariant every load in loads {
      in_time_order(load.breaches, each => each.at) and trucks[..done].has(load.collection)
    }

    invariant if trucks.all_distinct(each => each.id) {
      every i in 0..loads.size {
        every j in 0..i { comes_before(loads[j].collection, loads[i].collection) }
      }
    }

    carried = carried_by(truck, trucks, milk)
    if not carried.is_empty() { loads.push(Load { collection: truck, breaches: carried }) }
  }

  Trace { loads, in_tank: milk[count_collected(milk, trucks)..] }
}

// If any truck has come since the milking, the first of them carried its milk.
proof fn first_truck_carries(collections: [Collection], milked_at: Moment) {
  claim if any truck in collections { milked_at <= truck.at } {
    any truck in collections { carries(collections, truck, milked_at) }
  }

  if collections.size > 0 { first_truck_carries(collections[1..], milked_at) }
}

// Returns the breaches since the truck before this one.
fn carried_by(truck: Collection, trucks: [Collection], milk: [Breach]) -> List<Breach> {
  proved require in_time_order(trucks, each => each.at) and in_time_order(milk, each => each.at)
  claim every breach: Breach {
    result.has(breach) == (milk.has(breach) and carries(trucks, truck, breach.at))
  }

  claim in_time_order(result, each => each.at)

  earlier = trucks[..trucks.partition_point(other => other.at < truck.at)]
  poured = milk[..milk.partition_point(breach => breach.at <= truck.at)]
  copy poured[count_collected(poured, earlier)..]
}

// Returns how many of the breaches have left the tank once all of these trucks have come.
fn count_collected(milk: [Breach], trucks: [Collection]) -> Size {
  proved require in_time_order(trucks, each => each.at) and in_time_order(milk, each => each.at)
  claim result <= milk.size
  claim every i in 0..milk.size {
    (i < result) == any truck in trucks { milk[i].at <= truck.at }
  }

  last = trucks.last() else return 0
  milk.partition_point(breach => breach.at <= last.at)
}
