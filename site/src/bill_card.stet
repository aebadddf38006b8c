// A closed order's bill, with the viewer's own share of it.
import drafts
import editing { Draft }
import widgets/dialog { Dialog }
import ../../src/bills { BillPage, Statement }
import ../../src/records { Bill }
import ./layout { Field }
import ./money_parts { EntryList, coverage }

pub view BillCard(order_id: Text, billing: BillPage) {
  var is_editing = false

  if billing.bill is not none or billing.is_organizer {
    <div class="card stack bill" tabindex="-1">
      <h2>"The bill"</h2>
      if billing.bill is some(bill) {
        <Amounts bill={bill}/>
        if billing.mine is some(mine) { <MyShare mine={mine}/> }
      } else {
        <p class="muted">"Enter what it came to, and each member will see their share."</p>
      }
      if billing.is_organizer {
        <div class="row">
          if billing.bill is not none {
            <a class="button" href="/orders/{order_id}?show=payments">"Who has paid"</a>
          }
          <button on.click={@is_editing = true}>
            if billing.bill is none { "Enter the bill" } else { "Correct the bill" }
          </button>
        </div>
        if @is_editing {
          <BillDialog order_id={order_id} saved={billing.bill} on.close={@is_editing = false}/>
        }
      }
    </div>
  }
}

view Amounts(bill: Bill) {
  <dl class="amounts">
    <div><dt>"Pizzas"</dt><dd>"{bill.pizzas}"</dd></div>
    <div><dt>"Extras"</dt><dd>"{bill.extras}"</dd></div>
    <div class="total"><dt>"Total"</dt><dd>"{bill.pizzas + bill.extras}"</dd></div>
  </dl>
  if not bill.how_to_pay.is_blank() {
    <p class="how-to-pay"><small class="detail">"How to pay"</small>{bill.how_to_pay}</p>
  }
}

view MyShare(mine: Statement) {
  <div class="stack my-share">
    <h3>
      if mine.owed > 0 {
        "You owe {mine.owed}"
      } else if mine.owed < 0 {
        "You get back {-mine.owed}"
      } else {
        "You're settled"
      }
    </h3>
    <p>"Your share is {mine.share}, for {coverage(mine)}."</p>
    <EntryList entries={mine.entries}/>
  </div>
}

view BillDialog(order_id: Text, saved: Bill?, on.close) {
  var draft = Draft.of(saved).preset((edit new) => new.switch(true))

  <Dialog aria-label="The bill" on.close={on.close()}>
    <form
      edits={edit @draft}
      key={order_id}
      on.submit={
        await Server.bills.set(order_id, form)
        on.close()
      }
    >
      <h2>"What did it come to?"</h2>
      <drafts.Autosave name="bill"/>
      <Field label="Pizzas" inputmode="decimal" value={edit @draft.pizzas} required/>
      <Field
        label="Extras (delivery and tip)"
        inputmode="decimal"
        value={edit @draft.extras}
        required
      />
      <Field label="How to pay (optional)" value={edit @draft.how_to_pay}/>
      if saved is not none {
        <p class="muted">
          "The shares will follow the new amounts. Every payment and refund is kept."
        </p>
      } else {
        <p class="muted">"Once it's saved, latecomers can't take or put back spare slices."</p>
      }
      <footer>
        <button class="primary">"Save the bill"</button>
        <button
          type="button"
          on.click={
            form.reset()
            on.close()
          }
        >
          "Cancel"
        </button>
      </footer>
    </form>
  </Dialog>
}
