// Puts the command's answers, warnings and refusals into words. files.stet words what's wrong with
// a bad line.

import io
import time
import ./files { BadLine }
import ./milk/milk {
  Breach, Collection, Farm, Hold, Name, Schedule, ScheduledMilking, Status, Time, Trace, Unlisted,
}

pub fn status_text(cow: Name, status: Status, schedule: Schedule?) -> Text {
  match status {
    :clear(none) => "{cow}: clear\n"
    :clear(some(last)) => "{cow}: clear, after {hold_text(last)}\n"
    :held(held) => {
      var text = "{cow}: HELD {until_text(held.deciding)}, by {cause_text(held.deciding)}\n"
      for hold in held.holds { text += "  {hold_text(hold)}\n" }
      if schedule is some(daily) and held.back_in(daily) is some(milking) {
        text += "  back in at {milking_text(milking)}\n"
      }

      text
    }
  }
}

pub fn trace_text(trace: Trace) -> Text {
  var text = "{trace.loads.size.with_noun("collection", "collections")} affected\n"
  for load in trace.loads {
    text += "collection {load.collection.id} at {time_text(load.collection.at)}\n"
    for breach in load.breaches { text += breach_text(breach) }
  }

  if not trace.in_tank.is_empty() { text += "STILL IN THE TANK\n" }
  for breach in trace.in_tank { text += breach_text(breach) }
  text
}

pub fn never_milked_warning(cow: Name) -> Text {
  "warning: {cow} is in no milking, so check how her name is spelled"
}

pub fn future_warning(farm: Farm, id: Name) -> Text {
  entry = farm.entries[id]
  "warning: {entry.event.kind().name} {id} is dated in the future, at {time_text(entry.at)}"
}

pub fn to_come_warning(truck: Collection) -> Text {
  "warning: collection {truck.id} hasn't come yet, so its milk may still be in the tank"
}

pub const empty_journal_text = "the journal has no entries"
pub const bad_time_text = "the time isn't in the years 0 to 9999"

pub fn bad_line_text(file: Str, bad: BadLine) -> Text { "{file}:{bad.number}: {bad.message}" }

pub fn unlisted_text(farm: Farm, unlisted: Unlisted) -> Text {
  kind = farm.entries[unlisted.entry].event.kind()
  "{unlisted.cow} isn't in the herd, but {kind.name} {unlisted.entry} names her"
}

pub fn unknown_cow_text(cow: Name) -> Text { "no entry names the cow {cow}" }

pub fn lost_output_text(error: io.Error) -> Text { "output was lost: {error}" }

fn milking_text(milking: ScheduledMilking) -> Text {
  day = match milking.date {
    some(date) => "on {date}"
    none if milking.at < Moment.epoch() => "before the year 0"
    none => "after the year 9999"
  }

  "the {milking.time.hour.zero_pad(2)}:{milking.time.minute.zero_pad(2)} milking {day}"
}

fn breach_text(breach: Breach) -> Text {
  milking = "milking {breach.milking} at {time_text(breach.at)}"
  "  {breach.hold.cow} in {milking}, held by {cause_text(breach.hold)} {until_text(breach.hold)}\n"
}

fn hold_text(hold: Hold) -> Text {
  "{cause_text(hold)} from {time_text(hold.start)} {until_text(hold)}"
}

fn cause_text(hold: Hold) -> Text {
  match hold.cause {
    :birth => "birth {hold.entry}"
    :dose(medicine) => "dose {hold.entry} ({medicine}{set_by_text(hold)})"
  }
}

fn set_by_text(hold: Hold) -> Text {
  match hold.ending {
    :at(_, :period) | :period_unknown | :calving_awaited => ""
    :at(_, :birth(id)) => ", after birth {id}"
    :at(_, :waiver(id)) => ", after waiver {id}"
    :at(_, :vet) => ", vet's period"
  }
}

fn until_text(hold: Hold) -> Text {
  match hold.ending {
    // A timestamp would show a later year as 9999, which is too early.
    :at(end, _) => if Time.of(end) is some(at) {
      "until {time_text(at)}"
    } else {
      "until after the year 9999"
    }
    :period_unknown => "until its period is known"
    :calving_awaited => "until her calving is entered"
  }
}

fn time_text(at: Time) -> Text { "{time.Timestamp.of(at)}" }
