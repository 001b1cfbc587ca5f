// What a farm records.

import ./holds { Period, Time }
import ./names { Name }

pub type Event =
  | dose(cow: Name, medicine: Name, vet: Period?)  // A vet's period can only lengthen the hold.
  | birth(cow: Name)
  | waiver(cow: Name)         // The vet ended the wait for her calving.
  | milking(cows: Set<Name>)  // These cows' milk went into the tank.
  | collection                // A truck emptied the tank.

pub type Kind = dose | birth | waiver | milking | collection

pub fn Event.kind(self) -> Kind {
  match self {
    :dose(_, _, _) => :dose
    :birth(_) => :birth
    :waiver(_) => :waiver
    :milking(_) => :milking
    :collection => :collection
  }
}

// `at` is when the event happened. When it was entered makes no difference, so that isn't kept.
pub data Entry { at: Time, event: Event }
