// A bad file, an empty journal or a bad command line gives no answer. The messages for each kind of
// bad line are tested in files.tests.
import server/scenarios { CommandResult }
import ../main { refuses, run }
import ./sample_files { pen_48h_periods, two_held_journal }

test "a bad line is reported with its number, and its file's name as it was given" with scenarios {
  expect run("status periods ./journal", pen_48h_periods, "\ncancel d9\n")
    == refuses(1, "./journal:2: there's no entry d9")
  layouts =
    "'birth PERIOD' or 'medicine NAME PERIOD' or 'herd COW...' or 'milkings HH:MM... OFFSET'"
  expect run("status journal periods", pen_48h_periods, two_held_journal)
    == refuses(1, "journal:1: expected {layouts}")
}

test "a file that can't be read gives no answer" with scenarios {
  expect run("status periods gone", pen_48h_periods, two_held_journal)
    == refuses(2, "\"gone\": no such file or folder")
  latin1 = concat(["birth b1 2027-01-01T00:00:00Z zo", [0xeb]])
  expect run("status periods journal", pen_48h_periods, latin1)
    == refuses(2, "\"journal\": it isn't UTF-8 text")
}

test "a journal in which no entry stands gives no answer, whatever is asked" with scenarios {
  journal =
    each("", "# Exported on January 2\n\ndose d1 2027-01-01T07:00:00Z daisy pen\ncancel d1\n")
  command = each(
    "trace periods journal",
    "trace periods journal --entry d1",
    "status periods journal",
    "status periods journal --at 2027-01-02T06:00:00Z",
    "status periods journal --cow daisy",
  )
  expect run(command, "medicine pen 4d\n", journal) == refuses(1, "the journal has no entries")
}

test "a bad line is reported in place of an empty journal" with scenarios {
  (periods, journal, message) = each(
    ("birth 4d\nbirth 2d\n", "", "periods:2: an earlier line already gives this period"),
    ("birth 4d\n", "cancel d1\n", "journal:1: there's no entry d1"),
  )
  command = each("status periods journal", "trace periods journal")
  expect run(command, periods, journal) == refuses(1, message)
}

test "a lone collection is enough for an answer" with scenarios {
  (command, stdout) = each(("status", ""), ("trace", "0 collections affected\n"))
  journal = "collection c1 2027-01-02T09:00:00Z"
  expect run("{command} periods journal", "", journal) == CommandResult { stdout }
}

test "--at needs a time" with scenarios {
  expect run("status periods journal --at noon", pen_48h_periods, two_held_journal).exit_code == 2
}

test "an option that's given twice is refused, and not half answered" with scenarios {
  (command, option, first, second) = each(
    ("trace", "--entry", "late", "d1"),
    ("status", "--cow", "bella", "daisy"),
    ("status", "--at", "2027-01-03T00:00:00Z", "2027-02-03T00:00:00Z"),
  )
  journal = "{two_held_journal}\ndose late 2027-01-01T00:00:00Z daisy pen"
  twice = "{command} periods journal {option} {first} {option} {second}"
  expect run(twice, pen_48h_periods, journal) == refuses(2, "{option} was given twice (see --help)")
}
