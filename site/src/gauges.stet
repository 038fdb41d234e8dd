// The clock, the ledger and the table of controllers.
import math { tau }
import extra/data_table
import ./report { Report }
import ./session

// The figures would be a blur if they changed on every frame.
var latest = Report.of(session.town)

task read_gauges {
  loop {
    await sleep(250ms)
    @latest = Report.of(session.town)
  }
}

pub view Clock() {
  <p class="clock">{@latest.clock}</p>
  <p class="rush">{@latest.rush else ""}</p>
}

pub view Ledger() {
  <dl class="ledger">
    <div><dt>"Posted"</dt><dd>{@latest.posted.with_commas()}</dd></div>
    <div class="equals"><dt>"Waiting"</dt><dd>{@latest.waiting.with_commas()}</dd></div>
    <div class="plus"><dt>"In volleys"</dt><dd>"{@latest.riding}"</dd></div>
    <div class="plus"><dt>"Delivered"</dt><dd>{@latest.delivered.with_commas()}</dd></div>
  </dl>
  <Dial seconds={@latest.journey_seconds else 0}/>
  <p class="service">
    if @latest.journey_seconds is some(seconds) { "A letter takes about {seconds} s. " }
    <span class.overdue={@latest.overdue > 0}>"{@latest.overdue} overdue."</span>
  </p>
}

// The needle swings through half a turn, from no time at all to a minute and a half.
view Dial(seconds: Int) {
  <svg class="dial" viewBox="-62 -62 124 74" aria-hidden="true">
    <path class="face" d="M -58 8 V 0 A 58 58 0 0 1 58 0 V 8 Z"/>
    <path class="slow" d="M 25 -43.3 A 50 50 0 0 1 50 0"/>
    for mark in 0..=18 {
      <line x1="-53" x2={if mark % 3 == 0 { -44 } else { -48 }} transform="rotate({mark * 10})"/>
    }
    for mark in 0..=6 {
      angle = F64(mark) * tau / 12.0
      <text x={angle.cos() * -36.0} y={angle.sin() * -36.0 + 3.0}>"{mark * 15}"</text>
    }
    <path class="needle" d="M -47 0 L 6 -2.2 V 2.2 Z" style.rotate="{min(seconds, 90) * 2}deg"/>
    <circle r="4"/>
  </svg>
}

pub view Controllers() {
  live columns = [
    data_table.column("name", "Blower", sortable: false),
    data_table.column("doing", "Volley", sortable: false),
    data_table.column("queued", "Queued", sortable: false, numeric: true),
  ]
  live table = data_table.table(@latest.blowers, row => row.name, @columns)

  <data_table.Table
    table={@table}
    label="Controllers"
    empty="There are no blowers. Add one to get the mail moving."
    cards={false}
    class="controllers"
  >
    view cell(row, field) {
      match field {
        "name" => <b style.color="rgb({row.paint >> 16} {(row.paint >> 8) & 255} {row.paint & 255})">
          {row.name}
        </b>
        "doing" => {
          "{row.doing} " <small class.overdue={row.reason == "overdue"}>{row.reason}</small>
        }
        else => "{row.queued}"
      }
    }
  </data_table.Table>
}
