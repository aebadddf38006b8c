// One member's entries, where an organizer types an amount or removes a mistake.
import calls
import icons { Icon }
import widgets/dialog { Dialog }
import ../../src/bills { EntryLine }
import ../../src/payments { Payer }
import ./layout { Field }
import ./money_parts { BalanceBadge, EntryList, coverage }

pub view EntriesDialog(payer: Payer, email: Text, on.close) {
  live decision = calls.deciding_on(payer.standing)
  live statement = payer.statement

  fn remove(entry: EntryLine) {
    is_sure = await dialog.confirm(
      "Remove this {entry.kind.name} of {entry.amount}?",
      detail: "It will no longer count for {payer.name}.",
      accept: "Remove it",
      decline: "Keep it",
      is_destructive: true,
    )
    if is_sure {
      await Server.payments.remove(payer.standing.order_id, payer.id, entry.number)
    }
  }

  <Dialog class="payer" aria-label="Payments of {payer.name}" on.close={on.close()}>
    <form
      on.submit={
        await Server.payments.record(@decision.seen, form)
        on.close()
      }
    >
      <h2>{payer.name}<small class="detail">{email}</small></h2>
      <p>
        <BalanceBadge owed={@statement.owed}/>
        " Their share is {@statement.share}, for {coverage(@statement)}."
      </p>
      <Field
        label="Amount"
        name="amount"
        inputmode="decimal"
        autocomplete="off"
        required
        autofocus
      />
      <footer>
        if @statement.owed < 0 {
          <button class="primary" name="kind" value="refund">"Record a refund"</button>
        }
        <button class.primary={@statement.owed >= 0} name="kind" value="payment">
          "Record a payment"
        </button>
        <button type="button" on.click={on.close()}>"Close"</button>
      </footer>
      <EntryList entries={@statement.entries}>
        view buttons(entry) {
          <button
            type="button"
            class="ghost icon"
            aria-label="Remove the {entry.kind.name} of {entry.amount}"
            on.click={await remove(entry)}
          >
            <Icon name={icons.trash_2}/>
          </button>
        }
      </EntryList>
    </form>
  </Dialog>
}
