// The buttons that choose a tool or take back an order, and a line about what the tool will do.
import icons { Icon }
import ./aim { Tool }
import ./report
import ./session
import ./tools

pub view Toolbox() {
  <div class="pairs" role="group" aria-label="Tools">
    for tool in Tool.all {
      <button aria-pressed={tools.tool == tool} on.click={tools.pick_up(tool)}>
        match tool {
          :lay => <Icon name={icons.spline}/>
          :split => <Icon name={icons.fan}/>
          :dig => <Icon name={icons.pickaxe}/>
          :post => <Icon name={icons.mail}/>
        }
        {tool.label}
      </button>
    }
  </div>
  <button class="undo" disabled={not session.town.can_undo()} on.click={session.undo()}>
    <Icon name={icons.undo_2}/>"Undo"
  </button>
  if tools.preview is :refused(refusal) {
    <p class="hint refused">{refusal.reason}</p>
  } else {
    <p class="hint">{tools.tool.hint}</p>
  }
  if session.followed is some(number) {
    <p class="letter">{report.whereabouts(session.town, number)}</p>
  }
}
