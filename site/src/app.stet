import icons { Icon }
import widgets/dialog
import widgets/toasts
import widgets/tooltips
import ./art/figure { Effects }
import ./game
import ./keys
import ./puzzling
import ./views/album { AlbumButton }
import ./views/guide { GuideButton }
import ./views/hand { Hand }
import ./views/map { PuzzleMap, TownMap }
import ./views/puzzles { PuzzlePanel, PuzzlesButton }
import ./views/reader { Reader }
import ./views/tray { Tools, Tray }
import ./views/wishes { Wishes }

// No control wipes the streets until the player has said yes.
claim before game.clear_streets() { dialog.confirm returned true }
claim before game.start_over() { dialog.confirm returned true }

// The town is never handed a move while a puzzle is open.
claim before game.lay(_) { puzzling.current is none }
claim before game.remove() { puzzling.current is none }
claim before game.pick(_) { puzzling.current is none }
claim before game.step(_, _) { puzzling.current is none }
claim before game.put_back(_) { puzzling.current is none }
claim before game.drop_on(_, _) { puzzling.current is none }
claim before game.undo_move() { puzzling.current is none }
claim before game.redo_move() { puzzling.current is none }

// A plain toast can't be taken back, so it would outlive the message that replaces it.
claim never uses toasts.show

view Page() {
  <main
    class="game light"
    on.keydown={keys.press(event)}
    on.touchmove={if hand.carried is not none { event.prevent_default() }}
  >
    if puzzling.attempt is some(attempt) {
      <PuzzleMap key={attempt.puzzle} attempt={attempt}/>
    } else {
      <TownMap/>
    }
    <div class="sidebar">
      <header class="masthead">
        <h1>"Comma Street" <span aria-hidden="true">","</span></h1>
        <p>"The town builds whatever you say."</p>
        <div>
          <GuideButton/>
          <AlbumButton/>
          <PuzzlesButton/>
        </div>
      </header>
      <LossNotices/>
      if puzzling.attempt is some(attempt) { <PuzzlePanel attempt={attempt}/> } else { <Wishes/> }
    </div>
    <div class="desk">
      <Reader/>
      <Tools key={puzzling.current}/>
      <Tray/>
    </div>
    <Hand/>
    <Effects/>
    <dialog.ConfirmDialog/>
    <toasts.ToastList/>
    <tooltips.Tooltips/>
  </main>
}

view LossNotices() {
  <div role="alert">
    if game.keeper.reports_loss {
      <LossNotice
        text="Your saved town couldn't be read, so this is a new one."
        on.dismiss={game.keeper.dismiss_loss()}
      />
    }
    if puzzling.keeper.reports_loss {
      <LossNotice
        text="Your saved puzzles couldn't be read, so they start afresh."
        on.dismiss={puzzling.keeper.dismiss_loss()}
      />
    }
  </div>
}

view LossNotice(text: Str, on.dismiss) {
  <div class="alert warning loss">
    <p>{text}</p>
    <button class="icon ghost small" aria-label="Dismiss this message" on.click={on.dismiss()}>
      <Icon name={icons.x}/>
    </button>
  </div>
}
