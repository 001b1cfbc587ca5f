# Notes

## Open questions
None.

## What must always hold
1. A cow is never called clear while a dose or a birth still holds her milk, and never held when
   none does.
2. When holds overlap, the one that ends last decides. The time I'm given is the first at which
   she's really clear.
3. A medicine with no known period keeps the cow on hold until I supply one.
4. A dose counts from when it was given, however late I enter it.
5. Every collection that carried milk that should have been withheld is named, even if the truck
   came after the hold ended. After a dry-cow dose, that's all her milk until a later birth or
   waiver of hers is entered and both periods have passed.
6. A collection with none of that milk is never named.
7. Correcting or canceling changes that entry alone, and a correction never changes its kind. An
   entry or a correction that's refused changes nothing.
8. With a herd list, I get no answer while an entry names a cow outside it.
9. Neither a herd list nor a warning changes an answer that's given, and milking times only add the
   `back in` line to the status.
10. A vet's period never shortens a hold, and a `correct` line never drops one by leaving it out.
11. A waiver affects only her earlier dry-cow doses.
12. The milking at which she goes back in is at one of my milking times, is never earlier than the
    time on her HELD line, and is never one at which a dose or a birth holds her milk.
13. Names that differ only in invisible characters, which Unicode calls default ignorable, are one
    name.

## Other rules
These are the ones that neither SPEC.md nor README.md gives.

### Holds
- A hold covers the very moment of the dose or the birth, and nothing earlier. Milk taken at the
  very moment that it ends is clear. A period of 0 holds nothing, but a dry-cow dose still waits for
  her calving.
- A day is 24 hours, even when the clocks change.
- A changed period applies to earlier doses too. If a product's period really changes, give it a new
  name.
- A birth with no period holds the cow, as a medicine with no known period does.
- Of two births or waivers at one moment, the one with the first id is her calving. One that's dated
  after `--at` still counts.

### The status
- If a later dose or birth is already entered and leaves no gap, it's part of the wait.
- Of holds that end together, the reason given is the one that began first, and then the first id.
  All holds with no end count as ending together.
- If she goes back in outside the years 0 to 9999 by the farm's clock, her line says
  `after the year 9999` or `before the year 0` in place of the date.
- The library calls a cow with no holds clear, but the command refuses to answer for one that no
  entry names, and leaves her out of the status, even if she's on the herd list.

### The trace
- A milking has one time, which is when its milk entered the tank. A milking during a hold is
  accepted, since it happened, and shows up in the trace.
- A trace counts milk under a hold with no end as withheld, and says why it has none. It covers
  every collection that's entered, whatever the clock says.
- A trace of one dose names a collection even if another hold had already affected it. A trace of a
  birth follows just the birth's own hold, and a waiver can't be traced.

### The files
- In names, I, i and the Turkish İ and ı are one letter, which is printed as i. So "IŞIK" and "Işık"
  are the same cow, but so are "Sıla" and "Sila". Other accents count.
- All kinds of entry share one set of ids. A canceled id can be used again.
- Lines end in LF or CR LF. A lone CR is refused, and so is any other kind of line break inside a
  line, since it could hide an entry. A file needn't end in a line break.
- The periods file may have only one line for each medicine, and one for births.

### Warnings and refusals
- The command warns of a cow who has a dose, a birth or a waiver but is in no milking, since her
  name may be misspelled.
- Warnings of future dates come after those, in order of time and then id. They're about the entries
  as they stand, and cover all of them, even with `--cow` or `--entry`.
- A named collection that's more than 7 days ahead gets both warnings. One at the clock's very time
  has come.
- Unlisted cows are reported in order of names, and of two earliest entries, the first id is given.
  Those lines come alone, with no warnings, as a bad line's message does.
