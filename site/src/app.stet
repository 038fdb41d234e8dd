// The page.
import ./map { MapView }

view Page() {
  <main class="dark">
    <MapView/>
  </main>
}
