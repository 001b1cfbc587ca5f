// Finds entries that look like slips of typing. These checks only read the farm, so they can't
// change any of its answers.

part of farm

pub spec fn Farm.is_milked(self, cow: Name) -> Bool {
  any _, entry in @entries { entry.event is :milking(cows) and cows.has(cow) }
}

// Returns the cows that have a dose, a birth or a waiver but are in no milking, in order of their
// names. A misspelled name shows up here, while the cow that was meant passes for clear.
pub fn Farm.never_milked(self) -> List<Name> {
  claim every cow: Name { result.has(cow) == (@names_cow(cow) and not @is_milked(cow)) }

  var milked = Set<Name>()
  for _, entry in @entries {
    invariant every cow in milked { @is_milked(cow) }
    invariant every id, done in @entries {
      if not _rest.has(id) and done.event is :milking(cows) {
        every cow in cows { milked.has(cow) }
      }
    }

    if entry.event is :milking(cows) { milked.add_all(cows) }
  }

  prove every cow: Name { milked.has(cow) == @is_milked(cow) }
  @cows().difference(milked).keys().sorted()
}

// A cow who isn't in the herd, with the id of the earliest entry that names her.
pub data Unlisted { cow: Name, entry: Name }

// Whether the entry with this id names the cow, and is first by time and then id of those that do.
pub spec fn Farm.first_names(self, id: Name, cow: Name) -> Bool {
  @entries.get(id) is some(first)
    and is_named_in(first.event, cow)
    and every other, entry in @entries {
      if is_named_in(entry.event, cow) { (first.at, id) <= (entry.at, other) }
    }
}

// Returns the cows that an entry names but who aren't in the herd, in order of their names. Check
// that there are none before you trust an answer, since no dose holds a misspelled cow's milk.
pub fn Farm.unlisted(self, herd: Set<Name>) -> List<Unlisted> {
  claim every cow: Name {
    result.any(each => each.cow == cow) == (@names_cow(cow) and not herd.has(cow))
  }

  claim every each in result { @first_names(each.entry, each.cow) }
  claim every i in 1..result.size { result[i - 1].cow < result[i].cow }

  var firsts = Earliest<Name>()
  for id, entry in @entries {
    invariant every cow, first in firsts.places {
      not herd.has(cow)
        and @entries.get(first.id) is some(naming)
        and naming.at == first.at
        and is_named_in(naming.event, cow)
    }

    invariant every other, done in @entries {
      every cow: Name {
        if not _rest.has(other) and is_named_in(done.event, cow) and not herd.has(cow) {
          firsts.places.get(cow) is some(first) and (first.at, first.id) <= (done.at, other)
        }
      }
    }

    firsts.offer_to_all(cows_outside(herd, entry.event), Place { at: entry.at, id })
  }

  prove every cow: Name {
    firsts.places.has(cow) == (@names_cow(cow) and not herd.has(cow))
  }

  prove every cow, first in firsts.places { @first_names(first.id, cow) }
  firsts.places.keys().sorted().map(cow => Unlisted { cow, entry: firsts.places[cow].id })
}

fn cows_outside(herd: Set<Name>, event: Event) -> Set<Name> {
  claim every cow: Name {
    result.has(cow) == (is_named_in(event, cow) and not herd.has(cow))
  }

  match event {
    :dose(cow, _, _) | :birth(cow) | :waiver(cow) => Set.of([cow]).difference(herd)
    :milking(cows) => cows.difference(herd)
    :collection => Set()
  }
}

// A course of doses may be entered this far ahead.
const max_ahead = 24h * 7

// Returns the ids of the entries that are dated more than 7 days after `now`, in order of time and
// then id. A dose with a slip in its year holds nothing today, so the cow passes for clear.
pub fn Farm.future_entries(self, now: Moment) -> List<Name> {
  claim every id: Name {
    result.has(id)
      == (@entries.get(id) is some(entry) and entry.at.micros() - now.micros() > 7 * 86_400_000_000)
  }

  claim every i in 1..result.size {
    (@entries[result[i - 1]].at, result[i - 1]) < (@entries[result[i]].at, result[i])
  }

  @entries.keys()
    .filter(id => @entries[id].at - max_ahead > now)
    .sorted_by(id => (@entries[id].at, id))
}
