// The tab that lists what to order.
import extra/data_table { column }
import ../downloads
import ../panel { Field, Group }
import ../project { change }
import ../rules/rental
import ./paperwork { TakeAway, Warning }

const columns = [
  column("name", "Item", sortable: false),
  column("department", "For", sortable: false, width: 80),
  column("needed", "Needed", sortable: false, width: 70),
  column("spare", "Spare", sortable: false, width: 70),
  column("total", "Order", sortable: false, width: 70, cell_class: "order"),
]

live items = rental.items(project.current)

pub view RentalTab() {
  live table = data_table.table(@items, item => item.name, columns, is_paged: false)

  <section class="board">
    <Warning/>
    <data_table.Table table={@table} label="Rental list" class="listing rental"/>
  </section>
  <aside class="panel">
    <Group title="Spares">
      <Field label="Extra tiles, brackets and cables" unit="%">
        <input
          value={project.current.spare_percent}
          on.change={change(it => it.spare_percent = value)}
        />
      </Field>
      <small>
        "The racks stand behind the wall's middle, at the back of the walkway. "
        "Feeds run {project.current.rigging.service_depth()} m to the wall, then along and up it, with 3 m to spare."
      </small>
    </Group>
    <TakeAway on.download={downloads.save_csv("rental list", columns, @items)}/>
  </aside>
}
