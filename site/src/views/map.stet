import ../art/drawing { Drawing }
import ../game
import ../language/words { Tile }
import ../town/plots { cell_height, cell_width }
import ../town/scenes { Scene }
import ../town/streets { Cell, paved_cells }
import ../town/survey { is_idle }
import ./landscape { Fence, Landscape, corner_of }

pub view TownMap() {
  <div class="map">
    <svg viewBox="-12 -6 1104 692" role="group" aria-label="The town">
      <Landscape/>
      <g class="art">
        <Fences/>
        for scene in game.scenes key (scene.street, scene.first, scene.caption) {
          <Building scene={scene}/>
        }
      </g>
      for cell in paved_cells key (cell.column, cell.row) { <Space cell={cell}/> }
    </svg>
  </div>
}

view Fences() {
  for cell in paved_cells key (cell.column, cell.row) {
    if game.board.tile(cell) is some(:mark(mark)) {
      // On a crossing, a fence that ran back from the street would be in the road.
      spots = cell.spots()
      <g
        class="fence fence-{mark.name}"
        transform="{corner_of(cell)} translate(0 {(spots.size - 1) * -33})"
      >
        <Fence street={spots[spots.size - 1].street}/>
      </g>
    }
  }
}

view Building(scene: Scene) {
  site = scene.site

  <g
    class="scene"
    role="img"
    aria-label="{scene.caption}, on {scene.street.title}"
    transform="translate({site.x} {site.y}) scale({site.scale})"
  >
    <title>{scene.caption}</title>
    <ellipse class="shadow flat" cy="-1" rx={scene.picture.width * 0.55} ry="6"/>
    <g class="rising" class.floating={scene.picture.air > 0.0}>
      <Drawing picture={scene.picture}/>
    </g>
  </g>
}

view Space(cell: Cell) {
  live tile = game.board.tile(cell)

  <g class="space" transform={corner_of(cell)}>
    <rect class="paving" x="3" y="3" width={cell_width - 6.0} height={cell_height - 6.0} rx="7"/>
    if @tile is some(tile) {
      <LaidTile key={tile.face()} tile={tile} is_idle={is_idle(game.readings, cell)}/>
    }
  </g>
}

view LaidTile(tile: Tile, is_idle: Bool) {
  <g class="laid kind-{tile.kind()}" class.idle={is_idle}>
    <rect class="edge" x="2" y="5" width={cell_width - 4.0} height={cell_height - 7.0} rx="7"/>
    <rect class="face" x="2" y="1" width={cell_width - 4.0} height={cell_height - 7.0} rx="7"/>
    <text x={cell_width / 2.0} y="25">{tile.face()}</text>
  </g>
}
