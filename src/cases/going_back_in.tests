// With milking times in the periods file, a held cow's status says when she goes back in.
import server/scenarios
import ../main { prints, refuses, run }
import ./sample_files { dry_cow_periods, penicillin_96h_periods }

const milking_time_periods = "{penicillin_96h_periods}milkings 05:30 16:30 +01:00\n"
const three_cow_journal = """
  dose d2 2027-01-01T07:00:00Z daisy penicillin
  dose d1 2027-01-04T08:00:00Z clover new-spray
  birth b1 2026-12-28T03:00:00Z bella
  milking m1 2026-12-20T04:30:00Z bella clover daisy
  collection c1 2026-12-20T09:00:00Z
  """

test "only a cow whose hold has an end is given a milking" with scenarios {
  expected = """
    bella: clear, after birth b1 from 2026-12-28T03:00:00Z until 2027-01-01T03:00:00Z
    clover: HELD until its period is known, by dose d1 (new-spray)
      dose d1 (new-spray) from 2027-01-04T08:00:00Z until its period is known
    daisy: HELD until 2027-01-05T07:00:00Z, by dose d2 (penicillin)
      dose d2 (penicillin) from 2027-01-01T07:00:00Z until 2027-01-05T07:00:00Z
      back in at the 16:30 milking on 2027-01-05
    """
  command = "status periods journal --at 2027-01-04T12:00:00Z"
  expect run(command, milking_time_periods, three_cow_journal) == prints(expected)
}

test "a hold that ends at a milking lets her in, and one a second later doesn't" with scenarios {
  journal = """
    dose d1 2027-01-01T16:29:59+01:00 ada penicillin
    dose d2 2027-01-01T16:30:00+01:00 bella penicillin
    dose d3 2027-01-01T16:30:01+01:00 clover penicillin
    dose d4 2027-01-01T05:30:00+01:00 daisy penicillin
    milking m1 2026-12-20T04:30:00Z ada bella clover daisy
    """
  expected = """
    ada: HELD until 2027-01-05T15:29:59Z, by dose d1 (penicillin)
      dose d1 (penicillin) from 2027-01-01T15:29:59Z until 2027-01-05T15:29:59Z
      back in at the 16:30 milking on 2027-01-05
    bella: HELD until 2027-01-05T15:30:00Z, by dose d2 (penicillin)
      dose d2 (penicillin) from 2027-01-01T15:30:00Z until 2027-01-05T15:30:00Z
      back in at the 16:30 milking on 2027-01-05
    clover: HELD until 2027-01-05T15:30:01Z, by dose d3 (penicillin)
      dose d3 (penicillin) from 2027-01-01T15:30:01Z until 2027-01-05T15:30:01Z
      back in at the 05:30 milking on 2027-01-06
    daisy: HELD until 2027-01-05T04:30:00Z, by dose d4 (penicillin)
      dose d4 (penicillin) from 2027-01-01T04:30:00Z until 2027-01-05T04:30:00Z
      back in at the 05:30 milking on 2027-01-05
    """
  command = "status periods journal --at 2027-01-04T12:00:00Z"
  expect run(command, milking_time_periods, journal) == prints(expected)
}

test "the milking's date is by the farm's clock" with scenarios {
  journal = """
    dose d1 2026-12-27T09:00:00Z 101 penicillin
    dose d2 2026-12-27T17:00:00Z 102 penicillin
    dose d3 2026-12-27T01:00:00Z 103 penicillin
    milking m1 2026-12-20T16:00:00Z 101 102 103
    """
  expected = """
    101: HELD until 2026-12-31T09:00:00Z, by dose d1 (penicillin)
      dose d1 (penicillin) from 2026-12-27T09:00:00Z until 2026-12-31T09:00:00Z
      back in at the 05:00 milking on 2027-01-01
    102: HELD until 2026-12-31T17:00:00Z, by dose d2 (penicillin)
      dose d2 (penicillin) from 2026-12-27T17:00:00Z until 2026-12-31T17:00:00Z
      back in at the 13:00 milking on 2027-01-01
    103: HELD until 2026-12-31T01:00:00Z, by dose d3 (penicillin)
      dose d3 (penicillin) from 2026-12-27T01:00:00Z until 2026-12-31T01:00:00Z
      back in at the 21:00 milking on 2026-12-31
    """
  command = "status periods journal --at 2026-12-30T12:00:00Z"
  periods = "milkings 21:00 05:00 13:00 +13:00\nmedicine penicillin 96h\n"
  expect run(command, periods, journal) == prints(expected)
}

test "one cow's status ends with her milking, after all of her holds" with scenarios {
  journal = """
    birth b1 2026-12-31T10:00:00Z daisy
    dose d1 2027-01-02T01:00:00Z daisy penicillin
    dose d2 2027-01-02T09:00:00Z bella penicillin
    milking m1 2026-10-20T02:00:00Z bella daisy
    """
  expected = """
    daisy: HELD until 2027-01-06T01:00:00Z, by dose d1 (penicillin)
      birth b1 from 2026-12-31T10:00:00Z until 2027-01-04T10:00:00Z
      dose d1 (penicillin) from 2027-01-02T01:00:00Z until 2027-01-06T01:00:00Z
      back in at the 20:00 milking on 2027-01-05
    """
  command = "status periods journal --at 2027-01-03T12:00:00Z --cow daisy"
  expect run(command, "{penicillin_96h_periods}milkings 20:00 -06:00\n", journal)
    == prints(expected)
}

test "the milking follows a calving's or a vet's period too" with scenarios {
  journal = """
    milking m1 2026-10-01T00:00:00Z bella clover daisy
    dose d1 2026-10-20T08:00:00Z bella cepravin
    birth b1 2027-01-02T14:00:00Z bella
    dose d2 2026-12-01T08:00:00Z clover cepravin
    dose d3 2027-01-01T07:00:00Z daisy penicillin vet 7d
    """
  expected = """
    bella: HELD until 2027-01-06T14:00:00Z, by dose d1 (cepravin, after birth b1)
      dose d1 (cepravin, after birth b1) from 2026-10-20T08:00:00Z until 2027-01-06T14:00:00Z
      birth b1 from 2027-01-02T14:00:00Z until 2027-01-04T14:00:00Z
      back in at the 00:00 milking on 2027-01-07
    clover: HELD until her calving is entered, by dose d2 (cepravin)
      dose d2 (cepravin) from 2026-12-01T08:00:00Z until her calving is entered
    daisy: HELD until 2027-01-08T07:00:00Z, by dose d3 (penicillin, vet's period)
      dose d3 (penicillin, vet's period) from 2027-01-01T07:00:00Z until 2027-01-08T07:00:00Z
      back in at the 12:00 milking on 2027-01-08
    """
  command = "status periods journal --at 2027-01-03T12:00:00Z"
  expect run(command, "{dry_cow_periods}milkings 00:00 12:00 Z\n", journal) == prints(expected)
}

test "she isn't sent back in at a milking that a later dose covers" with scenarios {
  journal = """
    milking m1 2026-12-20T04:30:00Z bella daisy
    dose d1 2027-01-01T07:00:00Z bella penicillin
    dose d2 2027-01-05T09:00:00Z bella new-spray
    dose d3 2027-01-01T07:00:00Z daisy penicillin
    dose d4 2027-01-05T09:00:00Z daisy penicillin
    """
  expected = """
    bella: HELD until 2027-01-05T07:00:00Z, by dose d1 (penicillin)
      dose d1 (penicillin) from 2027-01-01T07:00:00Z until 2027-01-05T07:00:00Z
    daisy: HELD until 2027-01-05T07:00:00Z, by dose d3 (penicillin)
      dose d3 (penicillin) from 2027-01-01T07:00:00Z until 2027-01-05T07:00:00Z
      back in at the 16:30 milking on 2027-01-09
    """
  command = "status periods journal --at 2027-01-04T12:00:00Z"
  expect run(command, milking_time_periods, journal) == prints(expected)
}

test "a milking outside the calendar isn't given a date inside it" with scenarios {
  (period, born, offset, day) = each(
    ("1h", "9999-12-31T20:00:00Z", "+01:00", "on 9999-12-31"),
    ("1h", "9999-12-31T22:00:00Z", "+01:00", "after the year 9999"),
    ("3652425d", "9999-12-31T23:59:59Z", "-23:59", "after the year 9999"),
    ("1h", "0000-01-01T00:00:00Z", "-06:00", "before the year 0"),
  )
  periods = "birth {period}\nmilkings 23:00 {offset}"
  expect run("status periods journal --at {born}", periods, "birth b1 {born} bella").stdout
    .ends_with("\n  back in at the 23:00 milking {day}\n")
}

test "milking times with no offset, or on two lines, give no answer" with scenarios {
  (periods, message) = each(
    (
      "{penicillin_96h_periods}milkings 05:30 16:30\n",
      "periods:3: '16:30' isn't an offset from UTC such as +01:00 or Z",
    ),
    (
      "milkings 05:30 +01:00\n{penicillin_96h_periods}milkings 16:30 +01:00\n",
      "periods:4: an earlier line already gives the milking times",
    ),
  )
  command = each("status periods journal --at 2027-01-04T12:00:00Z", "trace periods journal")
  expect run(command, periods, three_cow_journal) == refuses(1, message)
}

test "the journal's milkings are traced at their own times" with scenarios {
  journal = """
    dose d2 2027-01-01T07:00:00Z daisy penicillin
    milking m1 2027-01-05T06:10:00Z bella daisy
    collection c1 2027-01-05T09:00:00Z
    milking m2 2027-01-05T11:00:00Z bella daisy
    collection c2 2027-01-05T13:00:00Z
    """
  expected = """
    1 collection affected
    collection c1 at 2027-01-05T09:00:00Z
      daisy in milking m1 at 2027-01-05T06:10:00Z, held by dose d2 (penicillin) until 2027-01-05T07:00:00Z
    """
  expect run("trace periods journal", milking_time_periods, journal) == prints(expected)
}

test "a later dose joins her wait if it leaves no gap, or else moves just her milking"
    with scenarios {
  periods = "medicine pen 4d\nmedicine dip 1d\nmilkings 05:30 16:30 +01:00\n"
  journal = """
    milking m0 2026-11-20T04:30:00Z ada bella clover daisy
    dose d1 2026-12-01T07:00:00Z ada pen
    dose d2 2026-12-05T07:00:00Z ada dip
    dose d4 2026-12-01T07:00:00Z bella pen
    dose d3 2026-12-04T07:00:00Z bella dip
    dose d5 2026-12-01T07:00:00Z clover pen
    dose d6 2026-12-05T09:00:00Z clover spray
    dose d7 2026-12-01T07:00:00Z daisy pen
    dose d8 2026-12-05T09:00:00Z daisy dip
    """
  expected = """
    ada: HELD until 2026-12-06T07:00:00Z, by dose d2 (dip)
      dose d1 (pen) from 2026-12-01T07:00:00Z until 2026-12-05T07:00:00Z
      dose d2 (dip) from 2026-12-05T07:00:00Z until 2026-12-06T07:00:00Z
      back in at the 16:30 milking on 2026-12-06
    bella: HELD until 2026-12-05T07:00:00Z, by dose d4 (pen)
      dose d4 (pen) from 2026-12-01T07:00:00Z until 2026-12-05T07:00:00Z
      dose d3 (dip) from 2026-12-04T07:00:00Z until 2026-12-05T07:00:00Z
      back in at the 16:30 milking on 2026-12-05
    clover: HELD until 2026-12-05T07:00:00Z, by dose d5 (pen)
      dose d5 (pen) from 2026-12-01T07:00:00Z until 2026-12-05T07:00:00Z
    daisy: HELD until 2026-12-05T07:00:00Z, by dose d7 (pen)
      dose d7 (pen) from 2026-12-01T07:00:00Z until 2026-12-05T07:00:00Z
      back in at the 16:30 milking on 2026-12-06
    """
  expect run("status periods journal --at 2026-12-02T12:00:00Z", periods, journal)
    == prints(expected)
}
