import widgets/dialog
import widgets/toasts
import widgets/tooltips
import ./art/figure { Effects }
import ./keys
import ./views/album { AlbumButton }
import ./views/guide { GuideButton }
import ./views/hand { Hand }
import ./views/map { TownMap }
import ./views/reader { Reader }
import ./views/tray { Tools, Tray }
import ./views/wishes { Wishes }

view Page() {
  <main
    class="game light"
    on.keydown={keys.press(event)}
    on.touchmove={if hand.carried is not none { event.prevent_default() }}
  >
    <TownMap/>
    <div class="sidebar">
      <header class="masthead">
        <h1>"Comma Street" <span aria-hidden="true">","</span></h1>
        <p>"The town builds whatever you say."</p>
        <div>
          <GuideButton/>
          <AlbumButton/>
        </div>
      </header>
      <Wishes/>
    </div>
    <div class="desk">
      <Reader/>
      <Tools/>
      <Tray/>
    </div>
    <Hand/>
    <Effects/>
    <dialog.ConfirmDialog/>
    <toasts.ToastList/>
    <tooltips.Tooltips/>
  </main>
}
