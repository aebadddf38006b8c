// The first screen's lists of orders that aren't settled.
import locale
import ../../src/debts { Debts }

pub view DebtLists(debts: Debts) {
  if not debts.mine.is_empty() {
    <div class="card stack debts mine">
      <h2>"Yours to settle"</h2>
      <ul class="list">
        for debt in debts.mine key debt.order.id {
          <li>
            <div>
              <a href="/orders/{debt.order.id}">{debt.order.title}</a>
              <small>{locale.date(debt.order.date)}</small>
            </div>
            if debt.owed > 0 {
              <span class="badge warning">"You owe {debt.owed}"</span>
            } else {
              <span class="badge hue-1">"You get back {-debt.owed}"</span>
            }
          </li>
        }
      </ul>
    </div>
  }
  if not debts.club.is_empty() {
    <div class="card stack debts club">
      <h2>"Not settled by everyone"</h2>
      <ul class="list">
        for debt in debts.club key debt.order.id {
          <li>
            <div>
              <a href="/orders/{debt.order.id}?show=payments">{debt.order.title}</a>
              <small>{locale.date(debt.order.date)}</small>
            </div>
            <p>
              <span>"{debt.totals.to_collect} to collect"</span>
              <span>"{debt.totals.to_hand_back} to hand back"</span>
            </p>
          </li>
        }
      </ul>
    </div>
  }
}
