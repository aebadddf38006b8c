// How organizers keep track of who has paid.
import calls { Seen }
import unicode
import server/backend { Tx, User }
import server/private_rows { Private }
import ../share/money { Cash, EntryKind, Money, choose_a_kind }
import ./access { Viewer }
import ./account
import ./bills { Statement }
import ./records { Entry, Share }
import ./roles { Role }
import ./state { State }

// What an organizer goes by when they record something for a member.
pub data Standing { order_id: Text, member_id: Text, revision: Int, owed: Money }

pub data Payer { key id: Text, name: Text, statement: Statement, standing: Standing }
pub data Totals { to_collect: Money, to_hand_back: Money }
pub data Collection { payers: List<Payer>, totals: Totals }

// Lists everyone who has a share, unsettled first, and then by name.
export query list(user: User, db: State, order_id: Text) -> Collection {
  claim succeeds == (user.role >= Role.organizer.rank())
  claim if succeeds {
    every payer in result.payers {
      db.share(order_id, payer.id) is some(saved) and payer.statement.is_true_to(saved, db)
    }
  }

  claim every id: Text {
    if succeeds and db.share(order_id, id) is not none {
      any payer in result.payers { payer.id == id }
    }
  }

  shares = access.shares(db, access.organizer(user), order_id)
  payers = shares.map(((id, share)) => Payer {
    id,
    name: account.name_of(db, id),
    statement: bills.statement(db, share),
    standing: standing(order_id, id, share),
  })

  Collection {
    payers: payers.sorted_by(payer => (payer.statement.owed == 0, unicode.lower(payer.name))),
    totals: add_up(shares.map(((_, share)) => share.owed())),
  }
}

pub fn add_up(owed: [Money]) -> Totals {
  Totals {
    to_collect: owed.sum(amount => max(amount, 0)),
    to_hand_back: owed.sum(amount => max(-amount, 0)),
  }
}

fn standing(order_id: Str, member_id: Str, share: Share) -> Standing {
  Standing { order_id, member_id, revision: share.revision, owed: share.owed() }
}

// Records a payment of all that the member owes, or a refund of all that they're due.
export mutation settle(user: User, edit db: State, edit tx: Tx, seen: Seen<Standing>) {
  spec shown = seen.value
  claim if may_record(user, old db, seen) and shown.owed != 0 { succeeds }
  claim if succeeds {
    kind: EntryKind = if shown.owed > 0 { :payment } else { :refund }
    has_added(db, old db, shown, kind, shown.owed.abs(), user.id, tx.now)
      and db.share(shown.order_id, shown.member_id)?.cents_owed() == 0
  }

  organizer = access.organizer(user)
  Standing { order_id, member_id, owed, .. } = seen.value
  share = unchanged_share(db, organizer, seen)
  if owed == 0 { fail calls.invalid("They're already settled.") }

  kind: EntryKind = if owed > 0 { :payment } else { :refund }
  save(edit db, order_id, member_id, with_entry(share, kind, owed.abs(), organizer, tx.now))
}

// `kind` is none if the organizer pressed Enter, and not the button for either kind.
export mutation record(
  user: User,
  edit db: State,
  edit tx: Tx,
  seen: Seen<Standing>,
  kind: EntryKind?,
  amount: Cash,
) {
  spec shown = seen.value
  claim if may_record(user, old db, seen) {
    succeeds == match kind {
      some(:payment) => true
      some(:refund) => amount <= -shown.owed
      none => shown.owed >= 0
    }
  }

  // Money is only given back if that's what was chosen.
  claim if succeeds {
    has_added(db, old db, shown, kind else :payment, amount, user.id, tx.now)
  }

  // A refund never leaves someone owing.
  claim if succeeds and kind is some(:refund) {
    db.share(shown.order_id, shown.member_id) is some(share) and share.cents_owed() <= 0
  }

  organizer = access.organizer(user)
  share = unchanged_share(db, organizer, seen)
  due = max(-share.owed(), 0)
  if kind is none and due > 0 { fail calls.invalid(choose_a_kind) }
  if kind is some(:refund) and amount > due {
    fail calls.invalid("A refund can't be more than the {due} that's due.", field: "amount")
  }

  recorded = with_entry(share, kind else :payment, amount, organizer, tx.now)
  save(edit db, seen.value.order_id, seen.value.member_id, recorded)
}

// An entry never changes, so its number is all that the organizer needs to have seen.
export mutation remove(user: User, edit db: State, order_id: Text, member_id: Text, number: Int) {
  spec saved = (old db).share(order_id, member_id)
  claim succeeds
    == (user.role >= Role.organizer.rank()
      and (old db).bills.has(order_id)
      and saved is some(was)
      and any entry in was.entries { entry.number == number })
  claim if succeeds and saved is some(was) {
    db.share(order_id, member_id)?.entries == was.entries.filter(entry => entry.number != number)
      and db.shares.differs_only_at((old db).shares, (order_id, member_id))
  }

  share = share_of(db, access.organizer(user), order_id, member_id)
  if not share.entries.any(entry => entry.number == number) {
    fail calls.not_found("That entry has already been removed.")
  }

  entries = share.entries.filter(entry => entry.number != number)
  save(edit db, order_id, member_id, Share { ..share, entries, revision: share.revision + 1 })
}

fn share_of(db: State, organizer: Viewer, order_id: Str, member_id: Str) -> Share {
  if access.bill(db, organizer, order_id) is none {
    fail calls.invalid("This order has no bill yet.")
  }

  access.share(db, organizer, order_id, member_id)
    else fail calls.invalid("They have no share of this bill.")
}

fn unchanged_share(db: State, organizer: Viewer, seen: Seen<Standing>) -> Share {
  Standing { order_id, member_id, .. } = seen.value
  share = share_of(db, organizer, order_id, member_id)
  seen.check_unchanged(
    standing(order_id, member_id, share),
    message: "Their share or their payments have just changed, so this wasn't recorded. Look again.",
  )
  share
}

fn with_entry(share: Share, kind: EntryKind, amount: Money, by: Viewer, at: Moment) -> Share {
  entry = Entry { number: share.revision + 1, kind, amount, organizer_id: by.id, at }
  Share { ..share, entries: share.entries + [entry], revision: entry.number }
}

fn save(edit db: State, order_id: Str, member_id: Str, share: Share) {
  db.shares.put((order_id, member_id), Private(member_id, share))
}

// ## What the claims mean

// It's an organizer, and their screen shows the member's share as it's saved.
spec fn may_record(user: User, db: State, seen: Seen<Standing>) -> Bool {
  Standing { order_id, member_id, .. } = seen.value
  user.role >= Role.organizer.rank()
    and db.bills.has(order_id)
    and db.share(order_id, member_id) is some(share)
    and seen.check_unchanged(standing(order_id, member_id, share)) returns _
}

// The share was as the screen showed it, and now has that one more entry. No other has changed.
spec fn has_added(
  db: State,
  before: State,
  shown: Standing,
  kind: EntryKind,
  amount: Money,
  organizer_id: Str,
  at: Moment,
) -> Bool {
  before.share(shown.order_id, shown.member_id) is some(was)
    and (was.revision, was.cents_owed()) == (shown.revision, shown.owed.units)
    and db.share(shown.order_id, shown.member_id) is some(share)
    and share.entries.last() is some(entry)
    and share.entries == was.entries + [entry]
    and (entry.kind, entry.amount, entry.at) == (kind, amount, at)
    and entry.organizer_id == organizer_id
    and db.shares.differs_only_at(before.shares, (shown.order_id, shown.member_id))
}
