// The clock, the ledger and the table of controllers.
import extra/data_table
import ./report { Report }
import ./session

// The figures would be a blur if they changed on every frame.
var latest = Report.of(session.town)

task read_gauges {
  loop {
    await sleep(250ms)
    @latest = Report.of(session.town)
  }
}

pub view Clock() {
  <p class="clock">{@latest.clock}</p>
  <p class="rush">{@latest.rush else ""}</p>
}

pub view Ledger() {
  <dl class="ledger">
    <div><dt>"Posted"</dt><dd>{@latest.posted.with_commas()}</dd></div>
    <div class="equals"><dt>"Waiting"</dt><dd>{@latest.waiting.with_commas()}</dd></div>
    <div class="plus"><dt>"In volleys"</dt><dd>"{@latest.riding}"</dd></div>
    <div class="plus"><dt>"Delivered"</dt><dd>{@latest.delivered.with_commas()}</dd></div>
  </dl>
  <p class="service">
    if @latest.journey_seconds is some(seconds) { "A letter takes about {seconds} s. " }
    <span class.overdue={@latest.overdue > 0}>"{@latest.overdue} overdue."</span>
  </p>
}

pub view Controllers() {
  live columns = [
    data_table.column("name", "Blower", sortable: false),
    data_table.column("doing", "Volley", sortable: false),
    data_table.column("queued", "Queued", sortable: false, numeric: true),
  ]
  live table = data_table.table(@latest.blowers, row => row.name, @columns)

  <data_table.Table table={@table} label="Controllers" cards={false} class="controllers">
    view cell(row, field) {
      match field {
        "name" => <b style.color="rgb({row.paint >> 16} {(row.paint >> 8) & 255} {row.paint & 255})">
          {row.name}
        </b>
        "doing" => {
          "{row.doing} " <small class.overdue={row.reason == "overdue"}>{row.reason}</small>
        }
        else => "{row.queued}"
      }
    }
  </data_table.Table>
}
