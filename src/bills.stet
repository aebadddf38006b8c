// A closed order's bill, and what a member reads of their own share.
import calls { Edit }
import json { Json }
import server/backend { Tx, User }
import server/private_rows { Private }
import ../share/money { EntryKind, Money }
import ./access { Viewer }
import ./account
import ./records { Bill, Share }
import ./roles { Role }
import ./spares
import ./split { Party }
import ./state { State }

pub data EntryLine { key number: Int, kind: EntryKind, amount: Money, by: Text, at: Moment }

// Where one member stands on one bill. `owed` is below zero if they get money back.
pub data Statement { slices: Int, people: Int, share: Money, entries: List<EntryLine>, owed: Money }

pub data BillPage { bill: Bill?, mine: Statement?, is_organizer: Bool }

// It's sent under its first name, so that a tab from before a deploy can still read it.
pub BillPage is Json { is_organizer as "may_organize" }

export query one(user: User, db: State, order_id: Text) -> BillPage {
  claim succeeds == (user.role > Role.waiting.rank())
  claim if succeeds { result.bill == db.bills.row(order_id) }

  // All that it has of any share is the caller's own.
  claim if succeeds {
    if db.share(order_id, user.id) is some(saved) {
      result.mine is some(mine) and mine.is_true_to(saved, db)
    } else {
      result.mine is none
    }
  }

  viewer = access.viewer(user)
  BillPage {
    bill: access.bill(db, viewer, order_id),
    mine: access.share(db, viewer, order_id, viewer.id).map(share => statement(db, share)),
    is_organizer: viewer.is_organizer,
  }
}

pub fn statement(db: State, share: Share) -> Statement {
  claim result.is_true_to(share, db)

  Statement {
    slices: share.slices,
    people: share.people,
    share: share.amount,
    entries: share.entries.map(entry => EntryLine {
      number: entry.number,
      kind: entry.kind,
      amount: entry.amount,
      by: account.name_of(db, entry.organizer_id),
      at: entry.at,
    }),
    owed: share.owed(),
  }
}

// Enters or corrects the bill, which is none until it's first entered.
// allow(mass-assignment): An organizer sets every field of a bill.
export mutation set(
  user: User,
  edit db: State,
  edit tx: Tx,
  order_id: Text,
  change: Edit<Bill?>,
) -> Bill? {
  spec was = (old db).bills.row(order_id)
  claim succeeds
    == (user.role >= Role.organizer.rank()
      and (old db).closings.has(order_id)
      and change.over(was) returns some(_))
  claim if succeeds and change.over(was) returns some(given) {
    db.bills.row(order_id) == given
      and db.bills.differs_only_at((old db).bills, order_id)
      and if was?.pizzas == given.pizzas and was?.extras == given.extras {
        identical(db.shares, (old db).shares)
      } else {
        is_split(given, db, order_id)
      }
  }

  claim keeps_the_rest(db, old db, order_id)

  organizer = access.organizer(user)
  if access.closing(db, organizer, order_id) is none {
    fail calls.invalid("Only a closed order can have a bill.")
  }

  saved = access.bill(db, organizer, order_id)
  bill = change.over(saved) else fail calls.invalid("Enter the bill's amounts.")
  if saved?.pizzas != bill.pizzas or saved?.extras != bill.extras {
    oldest_first = tx.members.list().items.map(member => member.id)
    save_shares(edit db, organizer, order_id, bill, oldest_first)
  }

  db.bills.put(order_id, bill)
  bill
}

fn save_shares(edit db: State, organizer: Viewer, order_id: Str, bill: Bill, oldest_first: [Text]) {
  proved require organizer.is_organizer
  claim is_split(bill, db, order_id)
  claim keeps_the_rest(db, old db, order_id)

  latecomers = spares.holders(access.late_slices(db, organizer, order_id))
  eating = access.slices_by_member(db, organizer, order_id) + latecomers
  parties = split.into_parties(eating, oldest_first)
  amounts = split.shares(bill, parties)
  for i, party in parties {
    invariant keeps_the_rest(db, old db, order_id)
    invariant every done in 0..i { has_share(db, order_id, parties[done], amounts[done]) }

    saved = access.share(db, organizer, order_id, party.member_id)
    share = Share {
      slices: party.slices,
      people: party.people,
      amount: amounts[i],
      entries: saved?.entries else [],
      revision: (saved?.revision else 0) + if saved?.amount == amounts[i] { 0 } else { 1 },
    }

    db.shares.put((order_id, party.member_id), Private(party.member_id, share))
  }
}

// ## What the claims mean

pub spec fn Statement.is_true_to(self, saved: Share, db: State) -> Bool {
  (@slices, @people, @share) == (saved.slices, saved.people, saved.amount)
    and @owed.units == saved.cents_owed()
    and @entries.size == saved.entries.size
    and every i, entry in saved.entries {
      line = @entries[i]
      (line.number, line.kind, line.amount, line.at)
          == (entry.number, entry.kind, entry.amount, entry.at)
        and line.by == (db.names.row(entry.organizer_id) else "")
    }
}

// Each member who answered or came late has a share, for their and their guests' slices. Those
// shares add up to the bill, and each is less than a cent from its exact value.
spec fn is_split(bill: Bill, db: State, order_id: Str) -> Bool {
  any parties: List<Party> {
    any amounts: List<Money> {
      are_eating(parties, db, order_id)
        and amounts.size == parties.size
        and amounts.sum(amount => amount.units) == bill.pizzas.units + bill.extras.units
        and every i, party in parties {
          has_share(db, order_id, party, amounts[i])
            and split.is_within_a_cent(amounts[i], party, bill, parties)
        }
    }
  }
}

spec fn are_eating(parties: [Party], db: State, order_id: Str) -> Bool {
  any latecomers: List<(Text, Int)> {
    spares.are_holders_of(latecomers, db.late(order_id))
      and split.are_parties_of(parties, db.slices_by_member(order_id) + latecomers)
  }
}

spec fn has_share(db: State, order_id: Str, party: Party, amount: Money) -> Bool {
  db.share(order_id, party.member_id) is some(share)
    and (share.slices, share.people, share.amount) == (party.slices, party.people, amount)
}

// Every entry is as it was, and so is every share of another order.
spec fn keeps_the_rest(db: State, before: State, order_id: Str) -> Bool {
  every key: (Text, Text) {
    (db.share(key.0, key.1)?.entries else []) == (before.share(key.0, key.1)?.entries else [])
      and (identical(db.shares.row(key), before.shares.row(key))
        or (key.0 == order_id and is_revised(db.share(key.0, key.1), before.share(key.0, key.1))))
  }
}

spec fn is_revised(after: Share?, before: Share?) -> Bool {
  share = after else return false
  was = before else return true
  share.revision > was.revision or (share.revision == was.revision and share.amount == was.amount)
}
