// Who is waiting for a home, and who has one.
import ../art/drawing { Sketch }
import ../art/people { Portrait, look_of }
import ../art/pictures { compose }
import ../game
import ../town/residents { Resident }

// What someone explains when they first arrive, if their wish needs a new idea.
table lesson(resident: Resident) -> Str? {
  :mallard => "Lay “house” after “giant duck”. The tiles are at the bottom."
  :otto    => "Pick “house” on Comma Street, then lay a comma to slip it in."
  :rosa    => "Pick any empty space to start a new phrase."
  :violet  => "There's no purple tile, but paints mix."
  :dash    => "A mark sets the mood of the phrase that it ends."
  :ash     => "Short of room? One phrase can grant several wishes."
  else     => none
}

pub view Wishes() {
  live waiting = game.town.residents().filter(resident => game.town.home(resident) is none)
  live housed = game.town.residents().size - @waiting.size

  <section class="wishes" aria-label="Wishes">
    <h2>"{@housed} of {Resident.all.size} at home"</h2>
    <progress aria-label="Residents at home" value={@housed} max={Resident.all.size}></progress>
    <ul class="waiting">
      for resident in @waiting { <WishCard resident={resident}/> }
      if game.town.is_complete() {
        <li class="finale">
          <strong>"Happily ever after."</strong>
          <p>"Every wish is true at once. The town is yours to keep rewriting."</p>
        </li>
      }
    </ul>
    <ul class="housed">
      for resident in game.town.residents() {
        home = game.town.home(resident) else continue
        <li>
          <button class="plain" aria-label="Visit {resident.title}" on.click={game.visit(home)}>
            <Portrait look={look_of(resident)}/>
            <span>
              <b>{resident.wish}</b><small>"{resident.title}, {home.street.title}"</small>
            </span>
          </button>
        </li>
      }
    </ul>
  </section>
}

view WishCard(resident: Resident) {
  var shows_hint = false

  <li class="wish">
    <header>
      <Portrait look={look_of(resident)}/>
      <span>{resident.title}</span>
    </header>
    <strong>{resident.wish}</strong>
    <button
      class="plain dream"
      aria-label="Hint for {resident.title}"
      aria-expanded={@shows_hint}
      on.click={@shows_hint = not @shows_hint}
    >
      <Sketch picture={compose(resident.meaning())} label={resident.wish}/>
      "Hint"
    </button>
    if @shows_hint {
      <p>"One way to say it: " <b>{resident.wording}</b></p>
    } else if game.town.has_settled(resident) {
      <p class="moved-out">"The words changed, so I moved out. Build it again, anywhere!"</p>
    } else if lesson(resident) is some(text) {
      <p>{text}</p>
    }
  </li>
}
