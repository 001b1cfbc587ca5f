// A vet's period lengthens one dose's hold, and a correction can't lose it.
import server/scenarios
import ../main { prints, refuses, run }
import ./sample_files { dry_cow_periods }

test "a vet's period lengthens one dose, and never shortens or ends one" with scenarios {
  journal = """
    milking m0 2026-09-01T06:00:00Z bella clover daisy fern hazel
    dose d1 2027-01-01T07:00:00Z daisy penicillin
    correct dose d1 2027-01-01T07:00:00Z daisy penicillin vet 7d
    dose d2 2027-01-02T07:00:00Z daisy penicillin
    dose d3 2027-01-01T07:00:00Z bella penicillin vet 2d
    dose d4 2027-01-01T07:00:00Z clover new-spray vet 1d
    dose d5 2026-10-01T07:00:00Z fern cepravin vet 80d
    birth b1 2026-12-10T03:00:00Z fern
    dose d6 2026-10-01T07:00:00Z hazel cepravin vet 80d
    """
  expected = """
    bella: HELD until 2027-01-05T07:00:00Z, by dose d3 (penicillin)
      dose d3 (penicillin) from 2027-01-01T07:00:00Z until 2027-01-05T07:00:00Z
    clover: HELD until its period is known, by dose d4 (new-spray)
      dose d4 (new-spray) from 2027-01-01T07:00:00Z until its period is known
    daisy: HELD until 2027-01-08T07:00:00Z, by dose d1 (penicillin, vet's period)
      dose d1 (penicillin, vet's period) from 2027-01-01T07:00:00Z until 2027-01-08T07:00:00Z
      dose d2 (penicillin) from 2027-01-02T07:00:00Z until 2027-01-06T07:00:00Z
    fern: clear, after dose d5 (cepravin, vet's period) from 2026-10-01T07:00:00Z until 2026-12-20T07:00:00Z
    hazel: HELD until her calving is entered, by dose d6 (cepravin)
      dose d6 (cepravin) from 2026-10-01T07:00:00Z until her calving is entered
    """
  expect run("status periods journal --at 2027-01-04T06:00:00Z", dry_cow_periods, journal)
    == prints(expected)
}

test "mending a dose's hour can't lose the vet's period" with scenarios {
  journal = """
    milking m0 2026-12-30T06:00:00Z daisy
    dose d1 2027-01-01T07:00:00Z daisy pen vet 14d
    correct dose d1 2027-01-01T08:00:00Z daisy pen
    """
  command = each("status periods journal --at 2027-01-06T06:00:00Z", "trace periods journal")
  expect run(command, "medicine pen 4d\n", journal)
    == refuses(1, "journal:3: dose d1 has a vet's period, so repeat the period or write 'vet 0'")
}

test "a vet's period can be repeated, or dropped by 'vet 0' or by canceling" with scenarios {
  journal = """
    milking m0 2026-12-30T06:00:00Z daisy bella clover
    dose d1 2027-01-01T07:00:00Z daisy pen vet 14d
    correct dose d1 2027-01-01T08:00:00Z daisy pen vet 14d
    dose d2 2027-01-01T07:00:00Z bella pen vet 14d
    correct dose d2 2027-01-01T07:00:00Z bella pen vet 0
    correct dose d2 2027-01-01T09:00:00Z bella pen
    dose d3 2027-01-01T07:00:00Z clover pen vet 14d
    cancel d3
    dose d3 2027-01-01T10:00:00Z clover pen
    """
  expected = """
    bella: clear, after dose d2 (pen) from 2027-01-01T09:00:00Z until 2027-01-05T09:00:00Z
    clover: clear, after dose d3 (pen) from 2027-01-01T10:00:00Z until 2027-01-05T10:00:00Z
    daisy: HELD until 2027-01-15T08:00:00Z, by dose d1 (pen, vet's period)
      dose d1 (pen, vet's period) from 2027-01-01T08:00:00Z until 2027-01-15T08:00:00Z
    """
  command = "status periods journal --at 2027-01-06T06:00:00Z"
  expect run(command, "medicine pen 4d\n", journal) == prints(expected)
}
