import calls
import icons { Icon }
import widgets/dialog
import ../../src/access { Eater }
import ../../src/answers

// Takes someone else out of an order, after asking.
pub view RemoveButton(order_id: Text, eater: Eater) {
  live decision = calls.deciding_on(eater)

  <button
    class="ghost icon small"
    aria-label="Remove {eater.name}"
    on.click={
      if await dialog.confirm(
        "Take {eater.name} out of this order?",
        accept: "Take them out",
        is_destructive: true,
      ) {
        await Server.answers.remove(order_id, @decision.seen)
      }
    }
  >
    <Icon name={icons.trash_2}/>
  </button>
}
