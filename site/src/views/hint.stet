// The picture of a puzzle's answer: what its phrases build, in a row, with a fence for each mark.
import ../art/drawing { Drawing }
import ../art/extents { extent_of }
import ../art/pictures { picture_of_phrase }
import ../language/english { retell_run }
import ../language/grammar { parse }
import ../language/words { Tile }
import ./fences { BackFence }

const fence_room = 56.0
const margin = 10.0

pub view Hint(answer: [Tile]) {
  phrases = parse(answer)
  pictures = phrases.map(picture_of_phrase)
  extents = pictures.map(picture => extent_of(picture))
  widths = extents.map(extent => extent.width() + fence_room)
  top = (extents.map(extent => extent.top).max() else return) + margin

  <svg
    class="art answer"
    role="img"
    aria-label="One answer: {retell_run(phrases)}"
    viewBox="{-margin} {-top} {widths.sum() - fence_room + 2.0 * margin} {top + margin}"
  >
    for index, phrase in phrases key index {
      left = widths[..index].sum()
      <g transform="translate({left - extents[index].left} 0)">
        <Drawing picture={pictures[index]}/>
      </g>
      if phrase.mark is some(mark) {
        <g
          class="fence fence-{mark.name}"
          transform="translate({left + extents[index].width() - 8.0} 0)"
        >
          <BackFence course={:short}/>
        </g>
      }
    }
  </svg>
}
