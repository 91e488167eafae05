import ./art/drawing { Sketch }
import ./art/figure { Effects }
import ./art/pictures { compose }
import ./language/english { retell }
import ./language/grammar { parse }
import ./language/meaning { meaning_of }
import ./language/words { spell }

var text = "giant duck house"

view Page() {
  tiles = spell(@text) catch _ { [] }

  <main class="light">
    <Effects/>
    <input aria-label="Words" value={edit @text}/>
    <div class="row">
      for phrase in parse(tiles) key phrase.start {
        <div style.width="10rem">
          <Sketch picture={compose(meaning_of([phrase]))} label={retell(phrase)}/>
        </div>
      }
    </div>
  </main>
}
