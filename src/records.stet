// The rows that the server saves. A form shows the message that follows each `where`.
import json { Json }
import time
import ../share/menu { Choice, Menu }
import ../share/money { Amount, EntryKind, Money }
import ./pizzas { Pizza }

pub type Name = Text
  where not it.is_blank() and it.char_count() <= 100, "Enter a name of up to 100 characters."

pub type Title = Text
  where not it.is_blank() and it.char_count() <= 80, "Name the night, in up to 80 characters."

pub type Note = Text where it.char_count() <= 300, "Keep this to 300 characters."

// What an organizer fills in. `pizzeria` is whatever helps them to call it.
pub data Details { title: Title, date: time.Date, menu: Menu, pizzeria: Note = "", note: Note = "" }

pub data Order { organizer_id: Text, details: Details }

// An answer belongs to the member who gave it, and is for them unless it names a guest.
pub data Answer { choice: Choice, guest_name: Name? = none }

// The pizzas are saved as an order closes, so that not even a new way of planning can alter them.
pub data Closing { organizer_id: Text, at: Moment, pizzas: List<Pizza> }

pub type HowToPay = Text where it.char_count() <= 200, "Keep this to 200 characters."

// An organizer types all of this, and every member may read it. `extras` is delivery and the tip.
pub data Bill { pizzas: Amount, extras: Amount, how_to_pay: HowToPay = "" }

pub Bill is Json

// `number` is the revision that the entry gave its share, so it's never used again.
pub data Entry { number: Int, kind: EntryKind, amount: Money, organizer_id: Text, at: Moment }
  where amount > 0

// A member's part of a bill, with the slices and the people that it covers. `revision` goes up
// whenever the amount or the entries change.
pub data Share { slices: Int, people: Int, amount: Money, entries: List<Entry>, revision: Int }

// This is below zero if the member gets money back.
pub fn Share.owed(self) -> Money {
  claim result.units == @cents_owed()

  @amount + @entries.sum(entry => if entry.kind is :refund { entry.amount } else { -entry.amount })
}

// The share, less the payments, plus the refunds.
pub spec fn Share.cents_owed(self) -> Int {
  @amount.units - @cents_in(:payment) + @cents_in(:refund)
}

spec fn Share.cents_in(self, kind: EntryKind) -> Int {
  @entries.sum(entry => if entry.kind == kind { entry.amount.units } else { 0 })
}
