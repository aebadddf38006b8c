// The list of who eats what.
import extra/data_table
import ../../share/boxes { portions_for }
import ../../src/access { Eater }
import ../../src/orders { OrderPage }
import ./find_someone { FindSomeone }
import ./portions { Portions }
import ./remove_button { RemoveButton }

pub view EaterTable(order: OrderPage) {
  live columns = [
    data_table.column("name", "Name", cell_class: "wrap", also_shows: ["host"]),
    data_table.column("slices", "Slices", cell_class: "card-top"),
    data_table.column("portions", "Eats", cell_class: "wrap", has_data: false),
    data_table.actions_column("Remove"),
  ]
  live table = data_table.table(order.eaters, eater => eater.id, @columns, default_sort: "name")

  <FindSomeone table={@table}/>
  <data_table.Table
    table={@table}
    label="Who eats what"
    empty="Nobody has answered yet."
    class="eaters"
  >
    view cell(eater, field) {
      match field {
        "name" => <NameCell eater={eater}/>
        "portions" => <Portions portions={portions_for(order.boxes, eater.id)}/>
        "actions" => if eater.may_remove and order.closed is none {
          <RemoveButton order_id={order.id} eater={eater}/>
        }
        else => "{@table.cell_text(eater, field)}"
      }
    }
  </data_table.Table>
  if @table.page_count > 1 { <data_table.Footer table={@table}/> }
}

view NameCell(eater: Eater) {
  <strong>{eater.name}</strong>
  if eater.host is some(host) { <small class="detail">"Guest of {host}"</small> }
  if eater.choice is some(choice) {
    <small class="detail">"Ticked {choice.toppings.join(", ")}"</small>
  }
}
