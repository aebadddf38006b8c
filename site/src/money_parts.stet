// What a member's and an organizer's views of a share have in common.
import locale
import ../../share/money { Money }
import ../../src/bills { EntryLine, Statement }

pub fn coverage(statement: Statement) -> Text {
  "{statement.slices.with_noun("slice", "slices")} and {statement.people.with_noun("person", "people")}"
}

pub view BalanceBadge(owed: Money) {
  if owed > 0 {
    <span class="badge warning balance">"Owes {owed}"</span>
  } else if owed < 0 {
    <span class="badge hue-1 balance">"Gets back {-owed}"</span>
  } else {
    <span class="badge success balance">"Settled"</span>
  }
}

pub view EntryList(entries: List<EntryLine>, buttons: view(EntryLine) = view(_entry) {}) {
  if not entries.is_empty() {
    <ul class="list entries">
      for entry in entries {
        <li>
          <div>
            <strong>
              "{if entry.kind is :payment { "Paid" } else { "Refunded" }} {entry.amount}"
            </strong>
            <small>"Recorded by {entry.by}, {locale.date_time(entry.at)}"</small>
          </div>
          buttons(entry)
        </li>
      }
    </ul>
  }
}
