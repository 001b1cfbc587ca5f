# Reviews

## 2027-01-06, at ca5a9b0
**No bug found.**

### What was tried
- 4,000 random farms through the built program, with many ties, corrections, cancellations, dry-cow
  doses, waivers, vet's periods, offsets and milking times. Every line of `status`, `trace` and
  `trace --entry` matched a separately written model.
- Odd periods, times, offsets, `milkings` lines and options, the years 0 and 9999, and some 4,000
  letters in each of their cases.
- Files that were empty, swapped, doubled, cut short, linked, piped, in UTF-16, or with CR LF and a
  byte-order mark, and output to a full disk.
- The library from another project: README.md's example, rebuilding a farm from its periods and
  entries, and milking times with repeats, milliseconds and offsets of nearly a day.
- Ten years of 1,000 cows, milked twice a day. With 36,500 doses, the trace took 3 s and 0.5 GB, and
  with 365,000 it took 12 s. With an entry for each cow's own milking, it took 7 s and 1.7 GB.

### Gaps for the owner to decide
Each was seen, and none gives a warning. The worst come first. Those that README.md or NOTES.md
doesn't give yet are marked as new.

1. **A change of the clocks can send a cow back in too soon.** With `medicine pen 4d`,
   `milkings 05:30 16:30 +01:00` and a dose at `2026-03-26T05:00:00+01:00`, the status on March 27
   names the 05:30 milking on March 30. The clocks go forward on the 29th, so that's 30 minutes
   before her hold ends, though the offset was right when it was asked. Should the line be able to
   give the date of a change?
2. **New: a line that's added after a milking with no final line break can join it.** Adding
   `cancel d9` to `milking m1 TIME bella daisy` makes the cows `daisycancel` and `d9`. Daisy was
   held and c1 took that milk, but the trace says `0 collections affected`. The cancellation is
   lost too. A stray mark does the same to her milk, as in `daisy.` or `bella/daisy`. A herd list
   stops all three. Should a farm with no list get a warning?
3. **A waiver still counts after she really calves.** With `birth 2d` and `58d calving 96h`, she's
   tubed on October 1, waived on November 1, and calves on December 20. A truck that takes her milk
   of December 23 isn't named, though that's within 96 hours of the birth. After the waiver is
   canceled, it is. The ticket asks for this. Should a birth after a waiver get a warning?
4. **The accepted limits still hide a truck.** The trace says `0 collections affected` after a last
   cow is cut to `dais`, a medicine loses its `calving` part, a dose is added to an unfinished
   comment, or a correction has another dose's id. A dose with last year's date leaves her clear,
   which is an easy slip in January. Milk that's timed at the very moment of a truck names that
   truck, and not the next.
5. **New: an empty journal passes for a clean one.** `trace` says `0 collections affected`, `status`
   prints nothing, and both exit with 0. A failed export would look like that. Should it warn?
6. **New: a collection that's entered ahead of time hides `STILL IN THE TANK`.** With a truck
   entered for three days from now, the spoiled milk is listed under that truck, as if it had gone,
   though it could still be dumped. It follows from NOTES.md, and the warning starts only at 7 days.
7. **A later dose moves or removes the `back in` line with no reason given.** Daisy is HELD until
   January 5 at 07:00Z, and another dose is entered for 12:00Z. Her line names January 9, or is left
   out if that medicine has no period. At 11:00Z she's just `clear`, though she'll be held at the
   next milking. This is NOTES.md's open question.
8. **In the library, an unknown second period can't be given.** Setting a `:calving` period to none
   makes the medicine an ordinary one, and a held cow became clear. For a `:dose` period, none holds
   her. `set_period` says so, but a caller could easily pass none for both meanings.
