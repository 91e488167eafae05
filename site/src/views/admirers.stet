// The people who stand by the buildings: the town's residents, and a puzzle's visitor.
import ../art/people { Look, Person, look_of, visitor_look }
import ../game
import ../play
import ../puzzles/attempts { Attempt }
import ../town/scenes { Scene }

// People who share a home stand in a row in front of it.
pub view Residents() {
  <g class="art residents">
    for scene in play.scenes key (scene.street, scene.first) {
      household = game.town.residents()
        .filter(it => play.shown_town.home(it) is some(home) and scene.covers(home))
      for index, resident in household key resident {
        <Admirer
          name={resident.title}
          look={look_of(resident)}
          scene={scene}
          x={scene.resident_x(index, household.size)}
        />
      }
    }
  </g>
}

// A mark in the air can send the visitor away, but can't bring them. They stand near the cursor,
// since a phone shows only that part of the street.
pub view Visitor(attempt: Attempt) {
  if not attempt.is_answer() or play.shown_attempt?.is_answer() == false { return }

  at = play.editor.cursor.at
  scene = play.scenes.min_by(it => max(it.first - at, at - it.last)) else return

  <g class="art residents">
    <Admirer
      name={attempt.puzzle.card().visitor}
      look={visitor_look(attempt.puzzle)}
      scene={scene}
      x={scene.resident_x(0, 1)}
    />
  </g>
}

view Admirer(name: Str, look: Look, scene: Scene, x: F64) {
  <g
    role="img"
    aria-label="{name}, by {scene.caption}"
    transform="translate({x} {scene.site.y + 4.0})"
  >
    <g class="resident"><Person look={look}/></g>
    <path class="heart" d="M0 -42 c-14 -10 -4 -17 0 -9 c4 -8 14 -1 0 9 Z"/>
  </g>
}
