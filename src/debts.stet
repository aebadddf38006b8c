// The orders that aren't settled yet, for the first screen.
import time
import server/backend { User }
import ../share/money { Money }
import ./access { Viewer }
import ./payments { Totals }
import ./roles { Role }
import ./state { State }

pub data OrderLink { id: Text, title: Text, date: time.Date }

// `owed` is below zero if the viewer gets money back.
pub data MyDebt { order: OrderLink, owed: Money }
pub data ClubDebt { order: OrderLink, totals: Totals }

// Both are newest first, and `club` is only for organizers.
pub data Debts { mine: List<MyDebt>, club: List<ClubDebt> }

// This reads no share that's settled, so it stays quick after years of orders.
export query list(user: User, db: State) -> Debts {
  // It has just the orders on which the caller isn't settled, with what they owe.
  claim if succeeds {
    every debt in result.mine {
      debt.owed != 0 and db.share(debt.order.id, user.id)?.cents_owed() == debt.owed.units
    }
  }

  claim every id: Text {
    if succeeds and db.share(id, user.id) is some(share) and share.cents_owed() != 0 {
      any debt in result.mine { debt.order.id == id }
    }
  }

  claim if succeeds and user.role < Role.organizer.rank() { result.club.is_empty() }

  viewer = access.viewer(user)
  mine =
    access.my_debts(db, viewer).map(((id, owed)) => MyDebt { order: link(db, viewer, id), owed })
  club = access.club_debts(db, viewer)
    .map(((id, owed)) => ClubDebt { order: link(db, viewer, id), totals: payments.add_up(owed) })
  Debts { mine: mine.reversed(), club: club.reversed() }
}

fn link(db: State, viewer: Viewer, id: Str) -> OrderLink {
  details = access.order(db, viewer, id).details
  OrderLink { id, title: details.title, date: details.date }
}
