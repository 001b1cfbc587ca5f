import ./samples { hold, hour }

fn breach(at: Int) -> Breach {
  Breach { milking: Name("m{at}"), at: hour(at), hold: hold("d1", 0, 48) }
}

fn truck(id: Str, at: Int) -> Collection { Collection { id: Name(id), at: hour(at) } }

fn load(collection: Collection, hours: [Int]) -> Load {
  Load { collection, breaches: hours.map(breach) }
}

test "milk goes with the next truck alone, even one that comes after the hold" {
  trucks = [truck("next", 100), truck("before", 5), truck("after", 120)]
  expect follow([breach(40), breach(6)], trucks)
    == Trace { loads: [load(trucks[0], [6, 40])], in_tank: [] }
}

test "a truck that comes during a hold, but takes none of that milk, isn't named" {
  trucks = [truck("a", 10), truck("b", 20), truck("c", 30)]
  expect follow([breach(25), breach(5)], trucks).loads
    == [load(trucks[0], [5]), load(trucks[2], [25])]
}

test "milk that enters at the moment of a collection goes with it" {
  trucks = [truck("a", 10), truck("b", 20)]
  expect follow([breach(10)], trucks) == Trace { loads: [load(trucks[0], [10])], in_tank: [] }
}

test "trucks at the same moment are both named" {
  trucks = [truck("b", 10), truck("a", 10)]
  expect follow([breach(5)], trucks).loads == [load(trucks[1], [5]), load(trucks[0], [5])]
}

test "milk that no truck has taken is still in the tank" {
  expect follow([breach(11)], [truck("a", 10)]) == Trace { loads: [], in_tank: [breach(11)] }
  expect follow([breach(11)], []) == Trace { loads: [], in_tank: [breach(11)] }
}
