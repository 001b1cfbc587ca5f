// Says which milk the entries withhold, and makes a hold of each dose and birth.

part of farm

// Whether this entry keeps the cow's milk out of the tank at that moment.
pub spec fn Farm.withholds(self, entry: Entry, cow: Name, at: Moment) -> Bool {
  match entry.event {
    :dose(dosed, medicine, vet) =>
      dosed == cow and @dose_withholds(cow, medicine, vet, entry.at, at)
    :birth(mother) => mother == cow and is_within(entry.at, @periods.get(:birth), at)
    :waiver(_) | :milking(_) | :collection => false
  }
}

pub spec fn Farm.is_withheld(self, cow: Name, at: Moment) -> Bool {
  any _, entry in @entries { @withholds(entry, cow, at) }
}

// Whether the hold is just what a dose or a birth of this farm says: its id, cow, medicine and
// time, with the right ending.
pub spec fn Farm.has_hold(self, hold: Hold) -> Bool {
  @entries.get(hold.entry) is some(entry) and hold.start == entry.at and match entry.event {
    :dose(cow, medicine, vet) => hold.cow == cow
      and hold.cause == :dose(medicine)
      and hold.ending == @right_ending(cow, medicine, vet, entry.at)
    :birth(cow) => hold.cow == cow
      and hold.cause is :birth
      and hold.ending == ending_after(entry.at, @periods.get(:birth))
    :waiver(_) | :milking(_) | :collection => false
  }
}

// Returns the hold of every dose and birth.
fn Farm.holds(self) -> List<Hold> {
  claim every hold: Hold { result.has(hold) == @has_hold(hold) }

  calvings = @calvings()
  var holds = List<Hold>()
  for id, entry in @entries {
    invariant every hold: Hold {
      holds.has(hold) == (@has_hold(hold) and not _rest.has(hold.entry))
    }

    if @hold_of(id, entry, calvings) is some(hold) { holds.push(hold) }
  }

  holds
}

fn Farm.hold_of(self, id: Name, entry: Entry, calvings: Calvings) -> Hold? {
  proved require @is_index(calvings)
  claim if @entries.get(id) == entry {
    every hold: Hold { (result == hold) == (@has_hold(hold) and hold.entry == id) }
  }

  (cow, cause, ending) = match entry.event {
    :dose(cow, medicine, vet) =>
      (cow, Cause.dose(medicine), @dose_ending(cow, medicine, vet, entry.at, calvings))
    :birth(cow) => (cow, Cause.birth, ending_after(entry.at, @periods.get(:birth)))
    :waiver(_) | :milking(_) | :collection => return none
  }

  Hold { entry: id, cow, cause, start: entry.at, ending }
}

// Each dose and birth has a hold, which covers just the moments at which it withholds her milk.
proof fn entries_have_holds(farm: Farm) {
  claim every hold: Hold {
    if farm.has_hold(hold) {
      every cow: Name {
        every at: Moment {
          farm.withholds(farm.entries[hold.entry], cow, at) == (hold.cow == cow and hold.covers(at))
        }
      }
    }
  }

  claim every id, entry in farm.entries {
    if entry.event is :dose(_, _, _) | :birth(_) {
      any hold: Hold { farm.has_hold(hold) and hold.entry == id }
    }
  }

  prove every id, entry in farm.entries {
    if entry.event is :dose(cow, medicine, vet) {
      ending = farm.right_ending(cow, medicine, vet, entry.at)
      farm.has_hold(Hold { entry: id, cow, cause: :dose(medicine), start: entry.at, ending })
    } else if entry.event is :birth(cow) {
      ending = ending_after(entry.at, farm.periods.get(:birth))
      farm.has_hold(Hold { entry: id, cow, cause: :birth, start: entry.at, ending })
    } else {
      true
    }
  }
}

// A cow's holds cover just the moments at which the entries withhold her milk.
proof fn holds_match_entries(farm: Farm, cow: Name, hers: [Hold]) {
  require every hold: Hold { hers.has(hold) == (farm.has_hold(hold) and hold.cow == cow) }
  claim every at: Moment { is_held(hers, at) == farm.is_withheld(cow, at) }

  proof entries_have_holds(farm)
}
