// The ledger, in which a visitor can check that no gram goes missing.
import extra/data_table
import widgets/dialog
import ../running

pub view Scales(on.close) {
  live columns = [
    data_table.column("material", "Material", sortable: false, width: 110),
    weight_column("delivered", "Delivered"),
    weight_column("in_shredder", "In the shredder"),
    weight_column("loose", "Loose"),
    weight_column("in_bins", "In bins"),
    weight_column("in_bales", "In bales"),
    weight_column("shipped", "Shipped"),
  ]
  live table =
    data_table.table(running.report.ledger, entry => entry.material.name, @columns, is_paged: false)

  <dialog.Dialog class="scales" aria-label="The scales" on.close={on.close()}>
    <h2>"The scales"</h2>
    <p>
      "Each row is in grams. However scraps break or go round again, the last five columns add up to what was delivered."
    </p>
    <data_table.Table table={@table} label="Weights">
      view cell(entry, field) {
        if field == "material" {
          <b class="material-{entry.material.name}">{entry.material.label}</b>
        } else {
          "{@table.cell_text(entry, field)}"
        }
      }
    </data_table.Table>
    <footer><button on.click={on.close()}>"Close"</button></footer>
  </dialog.Dialog>
}

// The figures keep changing, so sorting by them would only make the rows jump.
fn weight_column(field: Str, label: Str) -> data_table.Column {
  data_table.column(field, label, sortable: false, width: 120, numeric: true)
}
