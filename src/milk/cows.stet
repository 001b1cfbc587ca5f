// Lists the cows that a farm's entries name.

part of farm

spec fn is_named_in(event: Event, cow: Name) -> Bool {
  match event {
    :dose(named, _, _) | :birth(named) | :waiver(named) => named == cow
    :milking(cows) => cows.has(cow)
    :collection => false
  }
}

pub spec fn Farm.names_cow(self, cow: Name) -> Bool {
  any _, entry in @entries { is_named_in(entry.event, cow) }
}

// Returns every cow that an entry names.
pub fn Farm.cows(self) -> Set<Name> {
  claim every cow: Name { result.has(cow) == @names_cow(cow) }

  var cows = Set<Name>()
  for _, entry in @entries {
    match entry.event {
      :dose(cow, _, _) | :birth(cow) | :waiver(cow) => cows.add(cow)
      :milking(milked) => cows.add_all(milked)
      :collection => {}
    }
  }

  cows
}
