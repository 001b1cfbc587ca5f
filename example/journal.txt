milking    m1 2027-01-01T06:00:00Z daisy bella clover
collection c1 2027-01-01T09:00:00Z
milking    m2 2027-01-03T06:00:00Z bella clover
collection c2 2027-01-03T09:00:00Z
dose       d1 2027-01-04T08:00:00Z bella new-spray
milking    m3 2027-01-05T06:00:00Z daisy bella
collection c3 2027-01-05T09:00:00Z

# This dose was entered four days late.
dose       d2 2027-01-01T07:00:00Z daisy penicillin

# It was Clover who got the spray.
correct dose d1 2027-01-04T08:00:00Z clover new-spray
