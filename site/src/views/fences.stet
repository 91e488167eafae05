// The fence that each mark puts up.
import ../play
import ../town/fencing { fenced_street }
import ../town/streets { Cell, Street }
import ./landscape { corner_of }

// On a crossing, a fence that runs out to the sides stands this far back, off the other street.
const crossing_setback = 33

// Most fences are on the grass, behind the buildings. One that runs back from a crossing is in the
// road, where it stands on empty spaces.
pub view Fences(are_in_road: Bool) {
  for cell in play.cells key (cell.column, cell.row) {
    some(:mark(mark)) = play.board.tile(cell) else continue
    spots = play.spots_in(cell)
    (street, is_crossing) = (fenced_street(play.board, spots), spots.size > 1)
    if are_in_road != (is_crossing and street.is_across) { continue }
    setback = if is_crossing and not street.is_across { crossing_setback } else { 0 }
    <g class="fence fence-{mark.name}" transform="{corner_of(cell)} translate(0 {-setback})">
      if street.is_across { <BackFence course={course_from(cell, street)}/> } else { <SideFence/> }
    </g>
  }
}

// How a fence runs back from its mark. It's drawn back if a building needs all the land before the
// mark's middle, and is short if a tile lies in its way.
pub table Course | foot: Int | slant: Int | rise: Int | pickets: Int {
  usual          | 18        | 8          | 11        | 6
  drawn_back     | 39        | 6          | 11        | 6
  short          | 24        | 8          | 7         | 4
}

fn course_from(cell: Cell, street: Street) -> Course {
  if play.board.tile(Cell { ..cell, row: cell.row - 2 }) is not none { return :short }
  is_crowded = play.scenes.any(it => it.street == street and it.site.plot.ends_at(cell))
  if is_crowded { :drawn_back } else { :usual }
}

// A mark fences off the land on its two sides. This fence is for a street that reads across.
pub view BackFence(course: Course) {
  last = course.pickets - 1

  <path
    class="rail"
    d="M{course.foot} -7 l{last * course.slant} {-last * course.rise} v-5 L{course.foot} -12 Z"
  />
  for step in reverse 0..course.pickets {
    <Picket x={course.foot + step * course.slant} y={-1 - step * course.rise}/>
  }
}

// This one runs out to each side of a street that reads down.
view SideFence() {
  for left in [-62, 76] {
    <rect class="rail" x={left} y="18" width="58" height="4"/>
    for step in 0..5 { <Picket x={left + 5 + step * 12} y={31}/> }
  }
}

view Picket(x: Int, y: Int) { <path d="M{x - 3} {y} v-19 l3 -4 l3 4 v19 Z"/> }
