// Keeps the earliest of some entries for each key, such as a cow.

import ./holds { Time }
import ./names { Name }

// Where an entry stands among the others: by its time, and then by its id.
pub data Place { at: Time, id: Name }

Place is Ordered

pub type Earliest<K: Key + Copy> { pub readonly places: Map<K, Place> }

pub fn Earliest.new() -> Earliest<K> { Earliest { places: Map() } }

// Gives the key this place, unless it already has an earlier one.
pub fn Earliest.offer(edit self, key: K, place: Place) {
  from key

  claim every other: K {
    was = (old @places).get(other)
    @places.get(other)
      == if other == key and not (was is some(first) and first <= place) { place } else { was }
  }

  if @places.get(key) is some(first) and first <= place { return }
  @places[key] = place
}

// Offers the place to each of the keys.
pub fn Earliest.offer_to_all(edit self, keys: Set<K>, place: Place) {
  from keys

  claim every key: K {
    was = (old @places).get(key)
    @places.get(key)
      == if keys.has(key) and not (was is some(first) and first <= place) { place } else { was }
  }

  for key in keys { @offer(key, place) }
}
