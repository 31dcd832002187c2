// The Streams panel, and the table in it.
import extra/data_table
import ../history { recent_seconds }
import ../materials { Material }
import ../report { percent }
import ../running
import ../streams { Stream }
import ../workshop

pub view StreamsPanel() {
  <section class="streams" aria-labelledby="streams-title">
    <h2 id="streams-title">"Streams" <small>" grams in the last {recent_seconds} s"</small></h2>
    <StreamsTable rows={running.report.streams} label="Recent streams"/>
  </section>
}

// The bins are in the order that they stand in. Each one's column is named after its material.
pub view StreamsTable(rows: List<Stream>, label: Str) {
  live bins = workshop.shift.job().order.bins().map(((_, wanted)) => wanted)
  live columns = [data_table.column("material", "Material", sortable: false)]
    + @bins.map(wanted => figure_column(wanted.name, "{wanted.label} bin"))
    + [figure_column("round_again", "Round again"), figure_column("recovery", "Recovery")]
  live table = data_table.table(rows, row => row.material.name, @columns)

  <data_table.Table table={@table} label={label} cards={false} class="stream-table">
    view cell(row, field) {
      if Material.from_name(field) is some(wanted) {
        {row.to_bin(wanted).with_commas()}
      } else if field == "round_again" {
        {row.round_again.with_commas()}
      } else if field == "recovery" {
        <b class="recovery">{row.recovery().map(percent) else "none"}</b>
      } else {
        <b class="material-{row.material.name}">{row.material.label}</b>
        <Shares row={row} bins={@bins}/>
      }
    }
  </data_table.Table>
}

fn figure_column(field: Str, label: Str) -> data_table.Column {
  data_table.column(field, label, sortable: false, numeric: true, has_data: false)
}

// The row's figures as a bar, with each bin's share in that bin's color. What's held up leaves a
// gap at the end.
view Shares(row: Stream, bins: List<Material>) {
  <span class="shares" aria-hidden="true">
    for wanted in bins {
      <i class="material-{wanted.name}" style.flex-grow="{row.to_bin(wanted)}"></i>
    }
    <i class="round-again" style.flex-grow="{row.round_again}"></i>
    <span style.flex-grow="{row.held_up}"></span>
  </span>
}
