# Reviews

## 2027-01-06, second review, at 4262f8e
**One bug, which is about speed.** No wrong answer was found.

### Bug: the whole farm's trace takes over 4 minutes if the cows are dosed daily
**Input.** Ten years of 1,000 cows, on a farm that records a daily product with no withholding, such
as a feed additive. One dose is entered late. The periods are `medicine feed 0` and
`medicine pen 24h`, and this prints the journal, which is 234 MB:

```python
from datetime import date, timedelta
cows = [f"cow{n}" for n in range(1000)]
for n in range(3650):
    day = date(2017, 1, 1) + timedelta(n)
    print(f"milking am{n} {day}T06:00:00Z", *cows)
    print(f"collection c{n} {day}T09:00:00Z")
    print(f"milking pm{n} {day}T18:00:00Z", *cows)
    for cow in cows:
        print(f"dose d{n}-{cow} {day}T12:00:00Z {cow} feed")
print("dose late 2026-12-01T12:00:00Z cow7 pen")
```

**The right answer.** `trace` should name c3622 in seconds. README.md allows a period of `0`, sets no
limit on doses, and says that ten years of 1,000 cows take a few seconds. On these same files,
`status` takes 7 s, and `trace --entry late` prints the very same four lines in 5 s.

**What it did.** It gave that answer after 257 s. Such a farm takes 2 s for one year, 8 s for two and
41 s for four, so it gets much worse as the journal grows. As many doses over one year of 10,000 cows
take 29 s. A farm that records only its treatments won't see this: with 36,500 doses, it takes 3 s.

### What was tried
- Ten years of 1,000 cows with a herd list, and with ear tags, long names, and names in Cyrillic,
  Hindi and Turkish. Each trace took 3 to 10 s, and under 1 GB.
- A shuffled journal whose every entry was corrected, canceled and entered again, a chain of 200,000
  overlapping doses, 10,000 cows, and several missing periods at once.
- Names that look alike, words that aren't cows on a milking's line, leap seconds, microseconds, and
  doses, births and trucks that were entered twice under different ids.
- Journals with NUL bytes, a byte-order mark in the middle, conflict marks or Latin-1, closed standard
  streams, and 10,000 randomly damaged pairs of files. None of those panicked, or gave both an answer
  and an error's exit code.
- The library from another project, with unclean names, an empty milking, a copied farm, and the
  first and last moments.

### More gaps for the owner to decide
Each was seen, and none gives a warning. The worst come first. The earlier review's eight still
stand, since the code hasn't changed.

1. **A correction drops whatever it doesn't repeat.** Daisy's dose on January 1 has `vet 14d`. A
   correction that mends its hour, and leaves that part off, makes her clear from January 5 and not
   15. Likewise `correct milking m1 TIME clover`, meant to add a cow, takes Daisy out, and her truck
   is no longer named. The ticket and README.md ask for this, and a herd list doesn't stop it. Should
   a correction that shortens a hold or drops a cow get a warning?
2. **A range or a word for the whole herd passes for one cow.** Cow 17 is held, and was milked on
   earlier days. With `milking m1 TIME 1-40`, or `all`, the trace says `0 collections affected`. A
   herd list stops both.
3. **Two ways to type one name can be two cows.** With the dose under one and a later milking under
   the other, the trace says `0 collections affected`. That goes for `17` and the full-width `１７`,
   `Ștefania` and `Ştefania`, `علی` and `علي`, and a Cyrillic `а` in `daisy`. It also goes for `Μαρία`
   and `ΜΑΡΙΑ`, though Greek capitals are normally written with no accent. A herd list stops this.
   Should more of these count as one name, as the four i's do?
4. **The library accepts names that the command refuses.** `Name("daisy\u{200b}")`, or one that begins
   with a file's byte-order mark, is another cow, who looks like Daisy and is clear. A milking with
   that name hides her truck, and `never_milked` is empty. Only `unlisted` finds it. README.md's
   section on the library doesn't tell a caller to check names.
5. **A collection with a wrong time takes the blame from the real one.** If one truck is entered
   twice, at 08:59 and 09:00 under two ids, only the first id is named. If one is left out, the next
   is named in its place, however much later it came. Both follow from the rules.
6. **README.md's 5 GB is for one missing period, and each further one adds as much.** For ten years of
   just 100 cows, the trace took 0.5 GB with one unknown medicine, and 4.5 GB with ten. It took 2.7 GB
   where yearly tubes had no births entered, and then each cow got one waiver. At that rate, 1,000
   cows would need 45 GB and 27 GB, which wasn't run.

A small thing: `--help` to a full disk exits with 101, and not README.md's 3 for lost output.

## 2027-01-06, at ca5a9b0
**No bug found.**

### What was tried
- 4,000 random farms through the built program, with many ties, corrections, cancellations, dry-cow
  doses, waivers, vet's periods, offsets and milking times. Every line of `status`, `trace` and
  `trace --entry` matched a separately written model.
- Odd periods, times, offsets, `milkings` lines and options, the years 0 and 9999, and some 4,000
  letters in each of their cases.
- Files that were empty, swapped, doubled, cut short, linked, piped, in UTF-16, or with CR LF and a
  byte-order mark, and output to a full disk.
- The library from another project: README.md's example, rebuilding a farm from its periods and
  entries, and milking times with repeats, milliseconds and offsets of nearly a day.
- Ten years of 1,000 cows, milked twice a day. With 36,500 doses, the trace took 3 s and 0.5 GB, and
  with 365,000 it took 12 s. With an entry for each cow's own milking, it took 7 s and 1.7 GB.

### Gaps for the owner to decide
Each was seen, and none gives a warning. The worst come first. Those that README.md or NOTES.md
doesn't give yet are marked as new.

1. **A change of the clocks can send a cow back in too soon.** With `medicine pen 4d`,
   `milkings 05:30 16:30 +01:00` and a dose at `2026-03-26T05:00:00+01:00`, the status on March 27
   names the 05:30 milking on March 30. The clocks go forward on the 29th, so that's 30 minutes
   before her hold ends, though the offset was right when it was asked. Should the line be able to
   give the date of a change?
2. **New: a line that's added after a milking with no final line break can join it.** Adding
   `cancel d9` to `milking m1 TIME bella daisy` makes the cows `daisycancel` and `d9`. Daisy was
   held and c1 took that milk, but the trace says `0 collections affected`. The cancellation is
   lost too. A stray mark does the same to her milk, as in `daisy.` or `bella/daisy`. A herd list
   stops all three. Should a farm with no list get a warning?
3. **A waiver still counts after she really calves.** With `birth 2d` and `58d calving 96h`, she's
   tubed on October 1, waived on November 1, and calves on December 20. A truck that takes her milk
   of December 23 isn't named, though that's within 96 hours of the birth. After the waiver is
   canceled, it is. The ticket asks for this. Should a birth after a waiver get a warning?
4. **The accepted limits still hide a truck.** The trace says `0 collections affected` after a last
   cow is cut to `dais`, a medicine loses its `calving` part, a dose is added to an unfinished
   comment, or a correction has another dose's id. A dose with last year's date leaves her clear,
   which is an easy slip in January. Milk that's timed at the very moment of a truck names that
   truck, and not the next.
5. **New: an empty journal passes for a clean one.** `trace` says `0 collections affected`, `status`
   prints nothing, and both exit with 0. A failed export would look like that. Should it warn?
6. **New: a collection that's entered ahead of time hides `STILL IN THE TANK`.** With a truck
   entered for three days from now, the spoiled milk is listed under that truck, as if it had gone,
   though it could still be dumped. It follows from NOTES.md, and the warning starts only at 7 days.
7. **A later dose moves or removes the `back in` line with no reason given.** Daisy is HELD until
   January 5 at 07:00Z, and another dose is entered for 12:00Z. Her line names January 9, or is left
   out if that medicine has no period. At 11:00Z she's just `clear`, though she'll be held at the
   next milking. This is NOTES.md's open question.
8. **In the library, an unknown second period can't be given.** Setting a `:calving` period to none
   makes the medicine an ordinary one, and a held cow became clear. For a `:dose` period, none holds
   her. `set_period` says so, but a caller could easily pass none for both meanings.
