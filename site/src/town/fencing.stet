// Which street a mark's fence belongs to.
import ./board { Board }
import ./streets { Spot, Street }

// `spots` are those of the mark's cell, on the streets that the map has. On a crossing, the fence
// is the down street's, unless only the other has a run through the mark.
pub fn fenced_street(board: Board, spots: [Spot]) -> Street {
  [across, down] = spots else return spots[0].street
  if board.is_sideways(down) { across.street } else { down.street }
}
