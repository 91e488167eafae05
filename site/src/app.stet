import widgets/toasts
import widgets/tooltips
import ./art/figure { Effects }
import ./keys
import ./views/map { TownMap }
import ./views/reader { Reader }
import ./views/tray { Tools, Tray }

view Page() {
  <main class="game light" on.keydown={keys.press(event)}>
    <TownMap/>
    <div class="desk">
      <Reader/>
      <Tools/>
      <Tray/>
    </div>
    <Effects/>
    <toasts.ToastList/>
    <tooltips.Tooltips/>
  </main>
}
