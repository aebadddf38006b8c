// A closed order's bill, and what a member reads of their own share.
import calls { Edit }
import server/backend { Tx, User }
import server/private_rows { Private }
import ../share/money { EntryKind, Money }
import ./access { Viewer }
import ./account
import ./records { Bill, Share }
import ./split
import ./state { State }

pub data EntryLine { key number: Int, kind: EntryKind, amount: Money, by: Text, at: Moment }

// Where one member stands on one bill. `owed` is below zero if they get money back.
pub data Statement { slices: Int, people: Int, share: Money, entries: List<EntryLine>, owed: Money }

pub data BillPage { bill: Bill?, mine: Statement?, may_organize: Bool }

export query one(user: User, db: State, order_id: Text) -> BillPage {
  viewer = access.viewer(user)
  BillPage {
    bill: access.bill(db, viewer, order_id),
    mine: access.share(db, viewer, order_id, viewer.id).map(share => statement(db, share)),
    may_organize: viewer.is_organizer,
  }
}

pub fn statement(db: State, share: Share) -> Statement {
  Statement {
    slices: share.slices,
    people: share.people,
    share: share.amount,
    entries: share.entries.map(entry => EntryLine {
      number: entry.number,
      kind: entry.kind,
      amount: entry.amount,
      by: account.name_of(db, entry.organizer_id),
      at: entry.at,
    }),
    owed: share.owed(),
  }
}

// Enters or corrects the bill, which is none until it's first entered.
// allow(mass-assignment): An organizer sets every field of a bill.
export mutation set(
  user: User,
  edit db: State,
  edit tx: Tx,
  order_id: Text,
  change: Edit<Bill?>,
) -> Bill? {
  organizer = access.organizer(user)
  if access.closing(db, organizer, order_id) is none {
    fail calls.invalid("Only a closed order can have a bill.")
  }

  saved = access.bill(db, organizer, order_id)
  bill = change.over(saved) else fail calls.invalid("Enter the bill's amounts.")
  if saved?.pizzas != bill.pizzas or saved?.extras != bill.extras {
    oldest_first = tx.members.list().items.map(member => member.id)
    save_shares(edit db, organizer, order_id, bill, oldest_first)
  }

  db.bills.put(order_id, bill)
  bill
}

fn save_shares(edit db: State, organizer: Viewer, order_id: Str, bill: Bill, oldest_first: [Text]) {
  parties = split.into_parties(access.slices_by_member(db, organizer, order_id), oldest_first)
  amounts = split.shares(bill, parties)
  for i, party in parties {
    saved = access.share(db, organizer, order_id, party.member_id)
    share = Share {
      slices: party.slices,
      people: party.people,
      amount: amounts[i],
      entries: saved?.entries else [],
      revision: (saved?.revision else 0) + if saved?.amount == amounts[i] { 0 } else { 1 },
    }

    db.shares.put((order_id, party.member_id), Private(party.member_id, share))
  }
}
