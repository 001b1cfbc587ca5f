// The files in example/ give the answers that README.md shows.
import server/scenarios
import ../main { prints, run }

const periods: [u8] = embed "../../example/periods.txt"
const journal: [u8] = embed "../../example/journal.txt"

test "the example's late dose affects one truck" with scenarios {
  expected = """
    1 collection affected
    collection c3 at 2027-01-05T09:00:00Z
      daisy in milking m3 at 2027-01-05T06:00:00Z, held by dose d2 (penicillin) until 2027-01-05T07:00:00Z
    """
  expect run("trace periods journal --entry d2", periods, journal) == prints(expected)
}

test "two of the example's cows are held at its last milking" with scenarios {
  expected = """
    bella: clear
    clover: HELD until its period is known, by dose d1 (new-spray)
      dose d1 (new-spray) from 2027-01-04T08:00:00Z until its period is known
    daisy: HELD until 2027-01-05T07:00:00Z, by dose d2 (penicillin)
      dose d2 (penicillin) from 2027-01-01T07:00:00Z until 2027-01-05T07:00:00Z
      back in at the 16:30 milking on 2027-01-05
    """
  expect run("status periods journal --at 2027-01-05T06:00:00Z", periods, journal)
    == prints(expected)
}
