// One member's entries, where an organizer types an amount or removes a mistake.
import calls
import icons { Icon }
import widgets/dialog { Dialog }
import ../../share/money { Cash, EntryKind, choose_a_kind }
import ../../src/bills { EntryLine }
import ../../src/payments { Payer }
import ./layout { Field }
import ./money_parts { BalanceBadge, EntryList, coverage }
import ./steady_button { SteadyButton }

pub view EntriesDialog(payer: Payer, email: Text, on.close) {
  live decision = calls.deciding_on(payer.standing)
  live statement = payer.statement

  // `kind` is none for Enter.
  fn record(kind: EntryKind?, amount: Cash) {
    await Server.payments.record(@decision.seen, kind, amount) catch refusal {
      // If someone else's change has left money due, there are now two buttons, and Enter would be
      // refused again for naming neither. So the first refusal already says to choose one.
      if refusal.code == "changed_elsewhere" and @statement.owed < 0 {
        fail calls.invalid("{refusal.message} {choose_a_kind}")
      }

      fail refusal
    }
  }

  fn remove(entry: EntryLine) {
    is_sure = await dialog.confirm(
      "Remove this {entry.kind.name} of {entry.amount}?",
      detail: "It will no longer count for {payer.name}.",
      accept: "Remove it",
      decline: "Keep it",
      is_destructive: true,
    )
    if is_sure {
      await Server.payments.remove(payer.standing.order_id, payer.id, entry.number)
    }
  }

  <Dialog class="payer" aria-label="Payments of {payer.name}" on.close={on.close()}>
    <form
      on.submit={
        await record(form)
        on.close()
      }
    >
      <h2>{payer.name}<small class="detail">{email}</small></h2>
      <p>
        <BalanceBadge owed={@statement.owed}/>
        " Their share is {@statement.share}, for {coverage(@statement)}."
      </p>
      <Field
        label="Amount"
        name="amount"
        inputmode="decimal"
        autocomplete="off"
        required
        autofocus
      />
      <footer>
        // Enter presses a form's first button, so this one chooses neither kind.
        <button class="sr-only" tabindex="-1" aria-hidden="true">"Enter"</button>
        if @statement.owed < 0 {
          <SteadyButton class="primary" label="Record a refund" name="kind" value="refund">
            "Record a refund"
          </SteadyButton>
        }
        <SteadyButton
          class.primary={@statement.owed >= 0}
          label="Record a payment"
          name="kind"
          value="payment"
        >
          "Record a payment"
        </SteadyButton>
        <button type="button" on.click={on.close()}>"Close"</button>
      </footer>
      <EntryList entries={@statement.entries}>
        view buttons(entry) {
          <button
            type="button"
            class="ghost icon"
            aria-label="Remove the {entry.kind.name} of {entry.amount}"
            on.click={await remove(entry)}
          >
            <Icon name={icons.trash_2}/>
          </button>
        }
      </EntryList>
    </form>
  </Dialog>
}
