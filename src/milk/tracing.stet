// Says what a trace means, and makes one: the milkings that broke a hold, and the collections that
// they affect.

part of farm

// Whether the truck came for milk that entered the tank at `milked_at`, with no other before it.
pub spec fn Farm.takes(self, truck: Entry, milked_at: Moment) -> Bool {
  truck.event is :collection and milked_at <= truck.at and not any _, other in @entries {
    other.event is :collection and milked_at <= other.at < truck.at
  }
}

// Whether the milking put milk in the tank that the source, a dose or a birth, withheld.
pub spec fn Farm.spoils(self, source: Entry, milking: Entry) -> Bool {
  milking.event is :milking(cows) and any cow in cows { @withholds(source, cow, milking.at) }
}

// Whether the entry with this id is a collection that carried milk that the source withheld.
pub spec fn Farm.source_affects(self, source: Entry, id: Name) -> Bool {
  @entries.get(id) is some(truck)
    and any _, milking in @entries { @spoils(source, milking) and @takes(truck, milking.at) }
}

// Whether the entry is a milking of the hold's cow that the hold covers.
spec fn breaks(hold: Hold, entry: Entry) -> Bool {
  entry.event is :milking(cows) and cows.has(hold.cow) and hold.covers(entry.at)
}

// Whether the entry with this id is a collection that carried milk that the hold covers.
spec fn Farm.hold_affects(self, hold: Hold, id: Name) -> Bool {
  @entries.get(id) is some(truck)
    and any _, milking in @entries { breaks(hold, milking) and @takes(truck, milking.at) }
}

// Whether the breach's milking is a real one that breaks its hold, which may be any hold at all.
spec fn Farm.has_real_milking(self, breach: Breach) -> Bool {
  @entries.get(breach.milking) is some(entry)
    and entry.at == breach.at
    and breaks(breach.hold, entry)
}

// Whether the breach is true to the entries: its hold is a real one, and covers a real milking of
// that cow.
pub spec fn Farm.is_real_breach(self, breach: Breach) -> Bool {
  @has_hold(breach.hold) and @has_real_milking(breach)
}

// Whether no truck has come since milk entered the tank at `milked_at`.
pub spec fn Farm.is_uncollected(self, milked_at: Moment) -> Bool {
  not any _, entry in @entries { entry.event is :collection and milked_at <= entry.at }
}

// Whether the trace lists just the right breaches under each collection, and as still in the tank.
// With a source, those are the breaches of that dose or birth alone.
pub spec fn Farm.is_account(self, trace: Trace, source: Name?) -> Bool {
  (every load in trace.loads {
    @entries.get(load.collection.id) is some(truck)
      and truck.at == load.collection.at
      and every breach: Breach {
        load.breaches.has(breach)
          == (@is_real_breach(breach)
            and @is_traced(breach.hold, source)
            and @takes(truck, breach.at))
      }
  })
    and every breach: Breach {
      trace.in_tank.has(breach)
        == (@is_real_breach(breach)
          and @is_traced(breach.hold, source)
          and @is_uncollected(breach.at))
    }
}

// Whether a trace of that source, or of the whole farm, follows this hold.
spec fn Farm.is_traced(self, hold: Hold, source: Name?) -> Bool {
  if source is some(id) {
    id == hold.entry
  } else {
    not any other: Hold { @has_hold(other) and repeats(hold, other) }
  }
}

// Whether the hold adds nothing to an earlier one, since they have one cause and no end.
spec fn repeats(hold: Hold, earlier: Hold) -> Bool {
  are_endless_alike(hold, earlier) and (earlier.start, earlier.entry) < (hold.start, hold.entry)
}

spec fn are_endless_alike(hold: Hold, other: Hold) -> Bool {
  hold.end() is none and other.end() is none and hold.cow == other.cow and hold.cause == other.cause
}

// Finds all the milk that should have been withheld, and the collections that carried it. Of a
// cow's holds that have the same cause and no end, it lists only the first.
pub fn Farm.trace(self) -> Trace {
  claim every id: Name {
    result.names(id) == any _, source in @entries { @source_affects(source, id) }
  }

  claim @is_account(result, none) and result.is_in_order()

  // No withheld milk goes unreported, wherever it is now.
  claim every id, milking in @entries {
    every cow: Name {
      if milking.event is :milking(cows) and cows.has(cow) and @is_withheld(cow, milking.at) {
        result.reports(id, cow)
      }
    }
  }

  // Holds that never end don't pile up: a cow is listed under just one for each cause.
  claim every one: Breach {
    every other: Breach {
      if result.lists(one) and result.lists(other) and are_endless_alike(one.hold, other.hold) {
        one.hold == other.hold
      }
    }
  }

  holds = without_repeats(@holds())
  proof entries_have_holds(self)

  prove every hold in holds {
    every id: Name {
      @hold_affects(hold, id) == @source_affects(@entries[hold.entry], id)
    }
  }

  prove every _, source in @entries {
    every cow: Name {
      every at: Moment {
        if @withholds(source, cow, at) {
          any hold in holds { hold.cow == cow and hold.covers(at) }
        }
      }
    }
  }

  trace = @trace_holds(holds)
  prove every hold in holds {
    every id, milking in @entries {
      if breaks(hold, milking) {
        trace.lists(Breach { milking: id, at: milking.at, hold }) and trace.reports(id, hold.cow)
      }
    }
  }

  trace
}

// Of a cow's holds that have the same cause and no end, keeps just the first. It covers all that
// the others do, and each of them would list all of her later milk again.
fn without_repeats(holds: [Hold]) -> List<Hold> {
  claim every hold: Hold {
    result.has(hold) == (holds.has(hold) and not any other in holds { repeats(hold, other) })
  }

  claim every hold in holds {
    result.has(hold) or any first in result { repeats(hold, first) }
  }

  var firsts = Earliest<(Name, Cause)>()
  for done, hold in holds {
    invariant every other in holds[..done] {
      if other.end() is none {
        firsts.places.get((other.cow, other.cause)) is some(first) and first <= place_of(other)
      }
    }

    invariant every key, first in firsts.places {
      any other in holds {
        other.end() is none and (other.cow, other.cause) == key and place_of(other) == first
      }
    }

    if hold.end() is none { firsts.offer((hold.cow, hold.cause), place_of(hold)) }
  }

  holds.filter(
    hold => hold.end() is not none or firsts.places.get((hold.cow, hold.cause)) == place_of(hold)
  )
}

fn place_of(hold: Hold) -> Place { Place { at: hold.start, id: hold.entry } }

// Traces just one dose or birth, such as one that was entered late. It names a collection even if
// another hold affects it too.
pub fn Farm.trace_entry(self, source: Name) -> Trace fails Refusal {
  claim succeeds
    == (@entries.get(source) is some(entry) and entry.event is :dose(_, _, _) | :birth(_))
  claim if succeeds {
    every id: Name { result.names(id) == @source_affects(@entries[source], id) }
  }

  claim if succeeds { @is_account(result, source) and result.is_in_order() }

  entry = @entries.get(source) else fail :no_such_entry(source)
  hold = @hold_of(source, entry, @calvings()) else fail :not_dose_or_birth(source)
  proof entries_have_holds(self)
  @trace_holds([hold])
}

fn Farm.trace_holds(self, holds: [Hold]) -> Trace {
  claim every id: Name {
    result.names(id) == any hold in holds { @hold_affects(hold, id) }
  }

  claim every load in result.loads {
    @entries.get(load.collection.id) is some(truck)
      and truck.at == load.collection.at
      and every breach: Breach {
        load.breaches.has(breach)
          == (holds.has(breach.hold) and @has_real_milking(breach) and @takes(truck, breach.at))
      }
  }

  claim every breach: Breach {
    result.in_tank.has(breach)
      == (holds.has(breach.hold) and @has_real_milking(breach) and @is_uncollected(breach.at))
  }

  claim every breach: Breach {
    if holds.has(breach.hold) and @has_real_milking(breach) { result.lists(breach) }
  }

  claim result.is_in_order()

  breaches = @breaches(holds)
  collections = @collections()
  trace = follow(breaches, collections)
  prove every truck in collections {
    every at: Moment {
      carries(collections, truck, at) == @takes(@entries[truck.id], at)
    }
  }

  prove every load in trace.loads {
    holds.has(load.breaches[0].hold) and @hold_affects(load.breaches[0].hold, load.collection.id)
  }

  prove every hold in holds {
    every id, entry in @entries {
      if breaks(hold, entry) { breaches.has(Breach { milking: id, at: entry.at, hold }) }
    }
  }

  trace
}

fn Farm.collections(self) -> List<Collection> {
  claim every truck: Collection {
    result.has(truck)
      == (@entries.get(truck.id) is some(entry)
        and entry.event is :collection
        and entry.at == truck.at)
  }

  claim result.all_distinct(truck => truck.id)

  @entries.filter_map((id, entry) => if entry.event is :collection {
    Collection { id, at: entry.at }
  } else {
    none
  })
}
