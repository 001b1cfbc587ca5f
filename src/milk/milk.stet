// Works out when each cow's milk may enter the tank, and which collections carried milk that should
// have been withheld. This module has every type that a caller needs. Start with `Farm`.

pub module

// A panic in here would stop the dairy's own program. This covers every module of the library.
must not panic

import ./entries
import ./farm
import ./holds
import ./names
import ./schedule
import ./status
import ./tank

// What a farm is told.
pub type Farm = farm.Farm
pub type Name = names.Name
pub type Time = holds.Time
pub type Period = holds.Period
pub type PeriodKey = holds.PeriodKey
pub type Entry = entries.Entry
pub type Event = entries.Event
pub type Kind = entries.Kind
pub type Schedule = schedule.Schedule

// What it answers.
pub type Refusal = farm.Refusal
pub type Status = status.Status
pub type Withholding = status.Withholding
pub type ScheduledMilking = schedule.ScheduledMilking
pub type Hold = holds.Hold
pub type Cause = holds.Cause
pub type Ending = holds.Ending
pub type SetBy = holds.SetBy
pub type Trace = tank.Trace
pub type Load = tank.Load
pub type Collection = tank.Collection
pub type Breach = tank.Breach
pub type Unlisted = farm.Unlisted
