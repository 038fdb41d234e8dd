// The page: the map, and the cabinet of controls beside it.
import widgets/toasts
import ./map { MapView }
import ./toolbox { Toolbox }

view Page() {
  <main class="dark">
    <MapView/>
    <aside>
      <header><h1>"Tubes Under the City"</h1></header>
      <Toolbox/>
    </aside>
    <toasts.ToastList/>
  </main>
}
