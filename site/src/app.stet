// The page: the map, and the cabinet of controls beside it.
import widgets/toasts
import ./controls { Controls }
import ./gauges
import ./map { MapView }
import ./rules/post { Post }
import ./rules/town { Town }
import ./session
import ./toolbox { Toolbox }

// An office's limits hold for everyone's letters.
claim never uses Post.send except [Town.send]

// Every order and every undo goes by way of a function that sees to keeping what it made.
claim never uses Town.order except [session.order, session.call_engineer]
claim never uses Town.undo except [session.undo]

view Page() {
  <main class="dark" on.keydown={controls.press(event)}>
    <MapView/>
    <aside>
      <header><h1>"Tubes Under the City"</h1><gauges.Clock/></header>
      <Toolbox/>
      <gauges.Ledger/>
      <gauges.Controllers/>
      <Controls/>
    </aside>
    <toasts.ToastList/>
  </main>
}
