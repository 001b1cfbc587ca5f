// Finds the milkings that break each hold, through an index of each cow's own milkings. That's only
// for speed, and a trace relies on nothing here but the claim of `breaches`.

part of farm

// Returns a breach for each of these holds and each milking that breaks it.
fn Farm.breaches(self, holds: [Hold]) -> List<Breach> {
  claim every breach: Breach {
    result.has(breach) == (holds.has(breach.hold) and @has_real_milking(breach))
  }

  by_cow = @milkings_of(Set.of(holds.map(hold => hold.cow)))
  var found = List<(Milking, Size)>()  // Each with the index of the hold that it breaks.
  for index, hold in holds {
    invariant every pair in found { pair.1 < index }
    invariant every milking: Milking {
      every earlier in 0..index {
        found.has((milking, earlier))
          == (@is_milking_of(milking, holds[earlier].cow) and holds[earlier].covers(milking.at))
      }
    }

    hers = by_cow.get(hold.cow) else continue
    found += covered_by(hold, hers).map(milking => (milking, index))
  }

  prove every index, hold in holds {
    every id, entry in @entries {
      if breaks(hold, entry) { found.has((Milking { id, at: entry.at }, index)) }
    }
  }

  // `follow` sorts millions of breaches much faster if they're made in order of time.
  found.sort_by_int(((milking, _)) => milking.at.micros())
  found.map(((milking, index)) => Breach {
    milking: milking.id,
    at: milking.at,
    hold: holds[index],
  })
}

data Milking { id: read Name, at: Time }

spec fn Farm.is_milking_of(self, milking: Milking, cow: Name) -> Bool {
  @entries.get(milking.id) is some(entry)
    and entry.at == milking.at
    and entry.event is :milking(cows)
    and cows.has(cow)
}

// Returns each of these cows' own milkings in order of time, so that a hold can find those that it
// covers without looking at the rest.
fn Farm.milkings_of(self, cows: Set<Name>) -> Map<Name, List<Milking>> {
  claim every cow: Name {
    every milking: Milking {
      is_indexed(result, cow, milking) == (cows.has(cow) and @is_milking_of(milking, cow))
    }
  }

  claim every _, hers in result { in_time_order(hers, each => each.at) }

  var by_cow = Map<Name, List<Milking>>()
  for id, entry in @entries {
    invariant every cow: Name {
      every milking: Milking {
        is_indexed(by_cow, cow, milking)
          == (cows.has(cow) and @is_milking_of(milking, cow) and not _rest.has(milking.id))
      }
    }

    :milking(milked) = entry.event else continue
    add_milking(edit by_cow, Milking { id, at: entry.at }, milked, cows)
  }

  for _, edit hers in by_cow { hers.sort_by(milking => milking.at) }
  by_cow
}

// Whether the index has that milking under that cow.
spec fn is_indexed(by_cow: Map<Name, List<Milking>>, cow: Name, milking: Milking) -> Bool {
  by_cow.get(cow) is some(hers) and hers.has(milking)
}

// Adds the milking to the list of each wanted cow who was in it.
fn add_milking(
  edit by_cow: Map<Name, List<Milking>>,
  added: Milking,
  milked: Set<Name>,
  wanted: Set<Name>,
) {
  from added

  claim every cow: Name {
    every milking: Milking {
      is_indexed(by_cow, cow, milking)
        == (is_indexed(old by_cow, cow, milking)
          or (milking == added and milked.has(cow) and wanted.has(cow)))
    }
  }

  for cow in milked {
    invariant every other: Name {
      every milking: Milking {
        is_indexed(by_cow, other, milking)
          == (is_indexed(old by_cow, other, milking)
            or (milking == added
              and milked.has(other)
              and wanted.has(other)
              and not _rest.has(other)))
      }
    }

    if wanted.has(cow) { by_cow.get_or_insert(cow, []).push(added) }
  }
}

// Returns the milkings that the hold covers, by two binary searches.
fn covered_by(hold: Hold, milkings: [Milking]) -> [Milking] {
  proved require in_time_order(milkings, each => each.at)
  claim every milking: Milking {
    result.has(milking) == (milkings.has(milking) and hold.covers(milking.at))
  }

  since = milkings[milkings.partition_point(milking => milking.at < hold.start)..]
  since[..since.partition_point(milking => hold.covers(milking.at))]
}
