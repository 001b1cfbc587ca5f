# Notes

## Open questions
None.

## What must always hold
1. A cow is never called clear while a dose or a birth still holds her milk, and never held when
   none does.
2. When holds overlap, the one that ends last decides. The time I'm given is the first at which
   she's really clear.
3. A medicine with no known period keeps the cow on hold until I supply one.
4. A dose counts from when it was given, however late I enter it.
5. Every collection that carried milk that should have been withheld is named, even if the truck
   came after the hold ended.
6. A collection with none of that milk is never named.
7. Correcting or canceling an entry changes that entry alone, and a refused entry changes nothing.
8. A correction never changes an entry's kind, and a refused one changes nothing.
9. With a herd list, I get no answer while an entry names a cow outside it.
10. Neither a herd list nor a warning ever changes an answer that's given.
11. A dry-cow dose holds her milk until a later birth or waiver of hers is entered and both periods
    have passed, and every collection that carried that milk is named.
12. A vet's period never shortens a hold, and a waiver affects only her earlier dry-cow doses.
13. The milking that's named is at one of my milking times, and never earlier than the time on her
    HELD line. By rule 1, it's never one at which a dose or a birth holds her milk.
14. Milking times change no trace, and no other line of the status.
15. A `correct` line never drops a vet's period by leaving it out.
16. Names that differ only in invisible characters, which Unicode calls default ignorable, are one
    name.

## Other rules
- A hold covers the very moment of the dose or the birth, and nothing earlier. Milk taken at the
  very moment that it ends is clear. A period of 0 holds nothing, but a dry-cow dose still waits for
  her calving.
- A dry-cow dose holds without a break until the later of its first period after the dose, and its
  second after her calving. With no calving, it has no end.
- Her calving is her earliest birth or waiver that's later than that dose, and of a tie, the first
  id. One at the very moment of the dose doesn't count. One that's dated after `--at` does.
- A birth keeps its own hold, and a trace of the birth follows just that. A waiver holds nothing,
  and can't be traced.
- A dose with a vet's period holds until that long after it was given, or until it would have ended
  anyway, whichever is later. It gives no end to a hold that has none.
- Wherever a dose is named, the answer says what set its end. Of a tie, that's the medicine's first
  period, then her calving, then the vet's period.
- A changed period applies to earlier doses too. If a product's period really changes, give it a new
  name.
- A birth with no period holds the cow, as a medicine with no known period does.
- A day is 24 hours, even when the clocks change.
- If a later dose or birth is already entered and leaves no gap, it's part of the wait.
- Of holds that end together, the reason given is the one that began first, and then the first id.
  All holds with no end count as ending together.
- A held cow goes back in at the first milking time at which she's clear, which may be the very
  moment that her hold ends. If that milking's date by the farm's clock is outside the years 0 to
  9999, her line says `after the year 9999` or `before the year 0` in place of the date.
- If a later dose or birth makes her go back in late, the status needn't say why.
- A milking has one time, which is when its milk entered the tank. A milking during a hold is
  accepted, since it happened, and shows up in the trace.
- A collection empties the tank completely. Two at the same moment share it, so both are named.
- Milk that enters the tank at the very moment of a collection goes with that collection alone,
  whichever was entered first.
- A trace counts milk under a hold with no end as withheld, and says why it has none. It covers
  every collection that's entered, whatever the clock says.
- A trace of one dose names a collection even if another hold had already affected it.
- In names, I, i and the Turkish İ and ı are one letter, which is printed as i. So "IŞIK" and "Işık"
  are the same cow, but so are "Sıla" and "Sila". Other accents count.
- All kinds of entry share one set of ids. A canceled id can be used again.
- Lines end in LF or CR LF. A lone CR is refused, and so is any other kind of line break inside a
  line, since it could hide an entry. A file needn't end in a line break.
- The periods file may have only one line for each medicine, and one for births.
- The offset on the `milkings` line can have any form that it can in the journal, such as `+0100`.
- The library calls a cow with no holds clear, but the command refuses to answer for one that no
  entry names, and leaves her out of the status, even if she's on the herd list.
- The command warns of a cow who has a dose, a birth or a waiver but is in no milking, since her
  name may be misspelled. It does so with a herd list too.
- Warnings of future dates come after those, in order of time and then id. They're about the entries
  as they stand, and cover all of them, even with `--cow` or `--entry`.
- A named collection that's more than 7 days ahead gets both warnings. One at the clock's very time
  has come.
- Unlisted cows are reported in order of names, and of two earliest entries, the first id is given.
  Those lines come alone, with no warnings, as a bad line's message does.
