// Where an organizer collects the money for one order.
import calls
import fields
import icons { Icon }
import extra/data_table
import ../../src/payments { Payer }
import ../../src/people { Person }
import ./entries_dialog { EntriesDialog }
import ./find_someone { FindSomeone }
import ./money_parts { BalanceBadge, coverage }
import ./steady_button { SteadyButton }

data Row { id: Text, name: Text, email: Text, is_disabled: Bool, payer: Payer }

Row is fields.Fields

fn rows_of(payers: [Payer], everyone: [Person]) -> List<Row> {
  accounts = Map.of(everyone, person => (person.id, person))
  payers.map(payer => {
    account = accounts.get(payer.id) else panic("whoever answered has an account")
    Row {
      id: payer.id,
      name: payer.name,
      email: account.email,
      is_disabled: account.is_disabled,
      payer,
    }
  })
}

pub view Payments(order_id: Text) {
  live collection = Server.payments.list(order_id)
  live everyone = Server.people.list()

  <div class="stack payments">
    if @collection is some(collection) and @everyone is some(everyone) {
      <dl class="stats">
        <div><dt>"To collect"</dt><dd>"{collection.totals.to_collect}"</dd></div>
        <div><dt>"To hand back"</dt><dd>"{collection.totals.to_hand_back}"</dd></div>
      </dl>
      <PayerTable rows={rows_of(collection.payers, everyone)}/>
    }
  </div>
}

view PayerTable(rows: List<Row>) {
  // Nothing can be sorted, so whoever is unsettled stays first.
  live columns = [
    data_table.column("name", "Member", sortable: false, cell_class: "wrap", also_shows: ["email"]),
    data_table.column("balance", "Balance", cell_class: "card-top", has_data: false),
    data_table.column("share", "Share", cell_class: "wrap", has_data: false),
    data_table.column("record", "Record", has_data: false),
  ]
  live table = data_table.table(rows, row => row.id, @columns)

  // The dialog is outside its row, which may move to another page as entries come and go.
  var open_id: Text? = none

  <FindSomeone table={@table}/>
  <data_table.Table table={@table} label="Who has paid" class="in-pane">
    view cell(row, field) {
      statement = row.payer.statement
      match field {
        "name" => <NameCell row={row}/>
        "balance" => <BalanceBadge owed={statement.owed}/>
        "share" => <span>
          "{statement.share}"<small class="detail">{coverage(statement)}</small>
        </span>
        else => <RowButtons row={row} on.open={@open_id = row.id}/>
      }
    }
  </data_table.Table>
  if @table.page_count > 1 { <data_table.Footer table={@table}/> }
  if rows.first_where(row => row.id == @open_id) is some(row) {
    <EntriesDialog key={row.id} payer={row.payer} email={row.email} on.close={@open_id = none}/>
  }
}

view NameCell(row: Row) {
  <strong>{row.name}</strong>
  if row.is_disabled { " " <span class="badge danger">"disabled"</span> }
  <small class="detail">{row.email}</small>
}

// Two checks can stop a press, and each catches what the other can't. `SteadyButton` goes by place,
// so it catches a press that was meant for another row, though this member hasn't changed.
// `deciding_on` goes by the member, so it catches someone else's change to their share or entries,
// though the button hasn't moved or the change is over a second old.
view RowButtons(row: Row, on.open) {
  live decision = calls.deciding_on(row.payer.standing)
  live owed = row.payer.standing.owed
  live words = if @owed > 0 { "Collect {@owed}" } else { "Hand back {-@owed}" }

  <div class="row payer-buttons">
    if @owed != 0 {
      <SteadyButton
        label="{@words}: {row.email}"
        on.press={await Server.payments.settle(@decision.seen)}
      >
        {@words}
      </SteadyButton>
    }
    <button
      class="ghost icon end"
      aria-label="Entries: {row.email}"
      title="Another amount, and entries"
      on.click={on.open()}
    >
      <Icon name={icons.ellipsis}/>
    </button>
  </div>
}
