# Milk withholding tracker

After a cow is given medicine or gives birth, her milk has to stay out of the farm's tank for a
withholding period. That wait is called a hold. This program reads a farm's records, and answers two
questions:

- When may each cow's milk go back in the tank, and why not before?
- Which trucks carried milk that should have been withheld, as when a dose was entered late?

It's a library for dairy software, written in Stet, with a small command that drives it from two
text files.

## An example
The first file has your withholding periods. This is example/periods.txt:

    # Made-up periods. Take real ones from the label, or from your vet.
    birth 4d
    medicine penicillin 96h

    # Change the offset when the clocks change.
    milkings 05:30 16:30 +01:00

The second is the journal of what happened, in which each entry has an id and a time. A collection
is a truck that emptied the tank. This is example/journal.txt:

    milking    m1 2027-01-01T06:00:00Z daisy bella clover
    collection c1 2027-01-01T09:00:00Z
    milking    m2 2027-01-03T06:00:00Z bella clover
    collection c2 2027-01-03T09:00:00Z
    dose       d1 2027-01-04T08:00:00Z bella new-spray
    milking    m3 2027-01-05T06:00:00Z daisy bella
    collection c3 2027-01-05T09:00:00Z

    # This dose was entered four days late.
    dose       d2 2027-01-01T07:00:00Z daisy penicillin

    # It was Clover who got the spray.
    correct dose d1 2027-01-04T08:00:00Z clover new-spray

In this folder, build the command with `stet build`. Then ask which trucks Daisy's late dose, d2,
affects:

    $ tmp/main trace example/periods.txt example/journal.txt --entry d2
    1 collection affected
    collection c3 at 2027-01-05T09:00:00Z
      daisy in milking m3 at 2027-01-05T06:00:00Z, held by dose d2 (penicillin) until 2027-01-05T07:00:00Z

Truck c3 came after her hold had ended, but it took milk that she gave an hour too soon. Truck c1
took only milk from before the dose, and c2 took none of hers.

Now ask which cows should have been kept out of that milking:

    $ tmp/main status example/periods.txt example/journal.txt --at 2027-01-05T06:00:00Z
    bella: clear
    clover: HELD until its period is known, by dose d1 (new-spray)
      dose d1 (new-spray) from 2027-01-04T08:00:00Z until its period is known
    daisy: HELD until 2027-01-05T07:00:00Z, by dose d2 (penicillin)
      dose d2 (penicillin) from 2027-01-01T07:00:00Z until 2027-01-05T07:00:00Z
      back in at the 16:30 milking on 2027-01-05

Clover stays on hold until the periods file has a line for new-spray.

## What you can rely on
These promises are proved, which means that the compiler has shown that the library keeps them for
any entries and periods.

1. **A cow is never called clear while a dose or a birth holds her milk,** and never held when none
   does. When holds overlap, the one that ends last decides.
2. **A medicine with no known period keeps her on hold** until you supply one.
3. **A dose counts from when it was given,** however late you enter it.
4. **Every collection that carried milk that should have been withheld is named,** even if the truck
   came after the hold ended. No other collection is.
5. **Correcting or canceling an entry changes that entry alone.**

Reading the two files and printing the answers are only tested, apart from a few rules.
[What's proved, and what's tested](#whats-proved-and-whats-tested) has the details. No proof can tell
whether your records are true, so read the [limits](#limits), and keep a [herd list](#catching-slips).

## The command

    tmp/main status PERIODS JOURNAL [--at TIME] [--cow NAME]
    tmp/main trace PERIODS JOURNAL [--entry ID]

`status` says whether each cow is clear or held, and why. Without `--at`, it answers for now, and
`--cow` asks about one cow.

`trace` names the collections that carried milk that should have been withheld. `--entry` follows one
dose or birth, and without it, all of them are traced. A collection empties the tank completely. Two
at the same moment share what's in it, so both are named. Milk that no truck has taken yet is listed
last, under `STILL IN THE TANK`. Of a cow's doses of one medicine that have no end, the whole farm's
trace lists only the first, since that holds all her later milk. The same goes for births.

The command never writes to the files. Its exit code says whether it answered:

| Code | Meaning |
|-|-|
| 0 | It answered, whatever the answer was. |
| 1 | A file has a mistake, the journal is empty, or the cow or entry is unknown. |
| 2 | An option is bad or repeated, or a file can't be read. |
| 3 | The output was lost. |

### The files
Each line is words with spaces between. Blank lines, and lines that begin with `#`, are skipped. Any
other line that can't be understood stops the command, with no answer.

| File | Line | Meaning |
|-|-|-|
| periods | `birth PERIOD` | The hold after giving birth |
| periods | `medicine NAME PERIOD` | The hold after a dose of it |
| periods | `medicine NAME PERIOD calving PERIOD` | A dry-cow medicine: after the dose, and after her calving |
| periods | `herd COW...` | These cows are in the herd, or once were |
| periods | `milkings HH:MM... OFFSET` | Your daily milking times, and your offset from UTC |
| journal | `dose ID TIME COW MEDICINE` | TIME is when it was given |
| journal | `dose ID TIME COW MEDICINE vet PERIOD` | With a vet's period for this dose |
| journal | `birth ID TIME COW` | |
| journal | `waiver ID TIME COW` | The vet ended the wait for her calving |
| journal | `milking ID TIME COW...` | These cows' milk went into the tank |
| journal | `collection ID TIME` | A truck emptied the tank |
| journal | `correct`, then one of those entries | Replaces the earlier entry with that ID, which has to be of the same kind |
| journal | `cancel ID` | Removes the earlier entry with that ID |

A PERIOD is hours or days, as in `96h`, `4d`, `1d12h` or `4.5d`, or else `0`. A dot is always a
decimal point, so `1.200h` isn't 1,200 hours. A TIME needs its offset from UTC, as in
`2027-01-06T05:30:00+01:00`, and is printed in UTC. Names and ids have letters, digits and `- _ . /`,
in either case. Entries needn't be in order of time, so you only ever add to the journal, and it
keeps the history of each correction. To change an entry's kind, cancel it and enter it again. A
correction to another kind is a bad line, so it has to be mended where it stands.

Invisible characters, such as a zero-width space, a byte-order mark or a soft hyphen, make a name in
either file a bad line. In `--cow`, `--entry` and the library, they don't count in any name or id,
and it's shown without them. They're the ones that Unicode calls default ignorable.

### When a cow goes back in
The periods file may have one line such as `milkings 05:30 16:30 +01:00`. It has one or more
different times from `00:00` to `23:59`, in any order, and then an offset that's written as in a
TIME, so `Z` or `+0100` will do. **The offset is fixed, so change it when the clocks change.** Until
you do, the milking that's named can be too early or too late. That also goes for one that's named
before the change and falls after it, so ask again then.

With that line, each held cow's status ends with the milking at which she goes back in. Its time and
date are yours, and not UTC. It's the first milking at or after the time on her HELD line, unless a
later dose or birth is already entered and holds her then. In that case it's the first at which
she's clear, and `--at` with the time of the milking that she misses shows why. A clear cow gets no
such line, and neither does one who's kept out of every milking by a hold with no end.

The journal's milkings needn't be at these times, and aren't checked against them.

### Dry cows, waivers and a vet's period
With `medicine cepravin 58d calving 96h`, a dose holds without a break until 58 days after it was
given or 96 hours after her calving, whichever is later. Her calving is her earliest birth or waiver
that's later than the dose. With none, she's held `until her calving is entered`. A birth keeps its
own hold. A waiver is for a cow who was tubed by mistake or isn't in calf, and holds nothing itself.

A dose that ends in `vet 7d` holds for at least that long. It never holds for less than it would
have, and if it had no end, it still has none. The brackets say what set a dose's end, and of a tie,
the first of these:

| Answer | The end was set by |
|-|-|
| `dose d1 (cepravin)` | The medicine's first or only period, or there's no end |
| `dose d1 (cepravin, after birth b1)`, or `after waiver w1` | The second period, after that calving |
| `dose d1 (cepravin, vet's period)` | The vet's period |

If a dose, as it stands by then, has a vet's period above 0, a `correct` line for it has to give one
too, or it's a bad line. Repeat the period, or write `vet 0` to drop it. In the library, a correction
whose period is none drops it.

### Catching slips
If no entry stands, once all cancellations are applied, both commands exit with 1, and give no
answer. A bad line in either file is reported instead. The library still answers for an empty farm.

    milk: the journal has no entries

The `herd` lines, however many there are, together list the herd. Keep cows that were sold on it. A
name that's listed twice is a bad line. With no list, cows' names aren't checked against one. With a
list, every cow in a dose, birth, waiver or milking has to be on it, once all corrections and
cancellations are applied. Otherwise both commands give no answer, and exit with 1. Standard error
has a line for each such cow, with her earliest entry:

    milk: dasy isn't in the herd, but milking m1 names her

Both commands also warn of each entry that's dated more than 7 days after the clock's time, whatever
`--at` says. The answer and the exit code stay as they are.

    milk: warning: dose d1 is dated in the future, at 2072-01-04T07:00:00Z

After all other warnings, `trace` warns of each collection that its answer names and that's dated
after the clock's time, however slightly, in the answer's order. That changes no answer either.

    milk: warning: collection c1 hasn't come yet, so its milk may still be in the tank

### Limits
**With no herd list, a slip among a milking's cows can hide a truck.** The slip passes for another
cow, who has no holds. That goes for a range such as `1-40`, a word such as `all`, a stray mark as in
`daisy.`, and a look-alike letter, such as a Cyrillic `а` in `daisy`. It also goes for a line that
joins an unfinished one. If the journal ends in a milking of `daisy` with no line break, adding
`cancel d9` makes the cows `daisycancel` and `d9`. A herd list stops all of these.

Correcting a milking replaces all of its cows. To add one, repeat the others too, or their milk is
no longer traced.

A truck that's left out of the journal, or wrongly timed, moves the blame to another. Milk counts as
taken by the next collection that's entered, however much later that came.

Milk that's timed at the very moment of a collection goes with that collection alone. So milk that's
poured just after a truck needs a later time, or the wrong truck is named.

If a cow with a waiver calves after all, the waiver is still her calving, since it came first. Cancel
it to have the second period run from the birth.

The trace's memory grows with each missing period. Ten years of 100 cows took 0.5 GB with one, and
4.6 GB with ten.

`--help` exits with 101, and not 3, if its output is lost.

Nothing catches:
- A file that's cut short, if what's left can be read, as when `1d12h` becomes `1d`, or a line loses
  its `calving` or `vet` part. An entry that's added to the end of an unfinished comment is lost too.
- A slip that spells another real cow, or the id of another entry, as in `correct dose d2` for `d1`,
  or `cancel c1` for `d1`.
- A wrong date that isn't far ahead, which is any that's in the past or within the next 7 days.

## The library
It's in src/milk, and uses no files and no clock. Add it with `stet add PATH/src/milk dairy/milk`.

```stet
import time
import dairy/milk { Entry, Farm, Name, Time }

fn at(text: Str) -> Time { time.parse(text) else panic("that's a time") }

fn main() {
  daisy = Name("Daisy")
  penicillin = Name("penicillin")
  var farm = Farm()
  farm.set_period(:dose(penicillin), 96h)
  milking = Entry { at: at("2027-01-04T18:00:00Z"), event: :milking(Set.of([daisy])) }
  farm.record(Name("m1"), milking)
  farm.record(Name("c1"), Entry { at: at("2027-01-05T09:00:00Z"), event: :collection })

  // This dose is entered late. Its hold ended before the truck came, but its milk was in the tank.
  dose = Entry { at: at("2027-01-01T07:00:00Z"), event: :dose(daisy, penicillin, none) }
  farm.record(Name("d1"), dose)
  for load in farm.trace_entry(Name("d1")).loads { Console.print("{load.collection.id}") }  // c1

  if farm.status(daisy, milking.at) is :held(held) and held.until() is some(end) {
    Console.print("clear at {end}")  // clear at 2027-01-05T07:00:00.000Z
  }
}
```

A dose's third field is the vet's period, or none, and a waiver is the event `:waiver(cow)`. For a
dry-cow medicine, set both `:dose(medicine)` and `:calving(medicine)`. One with no `:calving` period
is an ordinary medicine. Each hold's `ending` is `:at(end, set_by)`, where `set_by` is `:period`,
`:birth(id)`, `:waiver(id)` or `:vet`, or else it's `:period_unknown` or `:calving_awaited`.

A `Farm` also has `correct`, `cancel`, `trace`, `herd_status`, `cows` and `never_milked`. To save one,
save its `periods` and `entries`, and give them to a new one in any order.

For a held cow, `held.back_in(schedule)` gives the milking at which she goes back in, or none if a
hold with no end leaves none. It has the moment `at`, and the `time` and `date` by the farm's clock.
The date is none outside the years 0 to 9999. A `Farm` doesn't keep the schedule, which is a list of
`time.TimeOfDay` and the minutes east of UTC, as in `Schedule { times: [morning], offset: 60 }`.
`held.later` has her holds that begin after her wait ends, which may keep her out of a milking.

`unlisted(herd)` gives the cows that an entry names but who aren't in that set, each with the id of
her earliest entry. A `Farm` doesn't keep the herd or refuse to answer, so make this check first.
`future_entries(now)` gives the ids of the entries that are dated more than 7 days after that time.

## What's proved, and what's tested
This gives [the five promises](#what-you-can-rely-on) in full, along with the smaller ones. The
library's proofs hold for any entries and periods. They start from a `Farm`'s entries and periods,
and stop at the values that it returns.

### Proved of a cow's status
- A cow is called held exactly when one of her doses or births withholds her milk, counting from
  when it happened. The time given for her is the first at which none does.
- After a dose with no known period, she's held, with no end.
- After a dry-cow dose, she's held until a later birth or waiver of hers is entered and both periods
  have passed. If she's milked into the tank during that wait, the truck that takes it is named.
- Each hold in an answer has the right end and says what set it, or why it has none. Ties go as the
  section on dry cows and NOTES.md say.
- Adding a vet's period to a dose that had none shortens no hold. Recording or canceling a waiver
  changes no hold but those of her earlier dry-cow doses.
- The holds listed for her are all of her own that cover some of her wait, and no others, in order
  of their starts. The reason given is the one of them that ends last. For a clear cow, it's the
  last of her own to have ended. Ties go as NOTES.md says.
- She goes back in at the first of the milking times at which no dose or birth withholds her milk,
  and never before the time given for her. If there's such a milking, it's always named. All of this,
  and its time and date, go by the fixed offset, so the proof doesn't cover a change of the clocks.
- The herd's status has every cow that an entry names, once, in order of names, and all of the above
  goes for each. So it never leaves out a held cow.

### Proved of a trace
- A trace, of the whole farm or of one dose or birth, names every collection that carried withheld
  milk, once, and no other. Milk counts as carried by the first collection at or after its milking,
  or by all that share that moment.
- Under each collection are just the cows, milkings and holds whose milk it carried. Withheld milk
  that no collection takes, and no other, is listed as still in the tank. It's all in order of time.
- The whole farm's trace leaves out a hold in just one case. Of a cow's doses of one medicine that
  have no end, it lists only the first, and the same goes for her births.

### Proved of the rest of the library
- Recording, correcting or canceling changes that one entry, and a refusal changes nothing. Setting
  a period changes that one period.
- A correction is accepted just when there's an entry with its id, and of its kind. Nothing but
  canceling removes an entry, and nothing changes an entry's kind.
- `never_milked` has just the cows with a dose, a birth or a waiver who are in no milking.
- `unlisted` has just the cows that an entry names and the herd lacks, once each and in order of
  names. The entry given for each is her earliest, and of a tie, the one with the first id.
- `future_entries` has just the entries that are more than 7 days ahead, once each, in order of time
  and then id.
- No call panics, unless memory runs out.

### Proved of the command
- Once a journal's line has been split into words, it changes a dose that has a vet's period above 0
  only if it's a `cancel`, or a `correct dose` that ends in `vet PERIOD`.
- Once a milking's line has been split into words, its entry has every cow among them, and no other.
- No answer is printed for a farm with no entries.
- Once a herd list has been read, no answer is printed while an entry names a cow outside it. Reading
  the list is only tested, and so is that a complete list leaves every answer as it was.

### Only tested
- No hold is listed twice for a cow, and no milk twice under a collection or in the tank. The order
  of milk that entered the tank at the same moment is only tested too.
- Different spellings of one name count as one, and invisible characters don't count.
- Holds that spoil no milk don't stall a trace.
- The `milkings` line changes no trace, and no other line of the status.
- The command reads the files and prints its answers and warnings as this page says, and a warning
  changes no answer. To test that, whole files are drawn at random, for herds of up to 300, and every
  line of the answers is compared with an hour-by-hour model.

### Measured
Ten years of a 1,000-cow herd takes a few seconds, and under 1 GB, also with each cow tubed yearly.
With an entry for each cow's own milking, it needs about 2 GB. So it does with a daily dose for each
cow, and then a short trace takes under twice as long as the status. If one missing period holds all
of that milk, the whole farm's trace has 7 million lines, and needs about 5 GB.

### Checked at run time
A time has to be in the years 0 to 9999, and a period from 0 to 10,000 years. A schedule has to have
a time, and an offset of under 24 hours. The command refuses any other. In your own program, passing
one panics before the library is called, so convert values from outside with `Time.of`, `Period.of`
and `time.Offset.of`, and see that the list of times isn't empty.
