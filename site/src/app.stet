import ./art/figure { Effects }
import ./views/map { TownMap }

view Page() {
  <main class="game light">
    <Effects/>
    <TownMap/>
  </main>
}
