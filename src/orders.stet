// What members read about the club's orders.
import server/backend { User }
import ./state { Details, State }

pub data ListedOrder { key id: Text, details: Details }

export query list(_user: User, db: State) -> List<ListedOrder> {
  db.orders.all().reversed().map(row => ListedOrder { id: row.key(), details: row.value().details })
}
