// What the streets have built.
import ../art/drawing { Drawing }
import ../play
import ../town/scenes { Scene }

pub view Buildings() {
  for scene in play.scenes key (scene.street, scene.first, scene.caption) {
    <Building scene={scene}/>
  }
}

view Building(scene: Scene) {
  (x, y) = scene.origin()

  <g
    class="scene"
    class.current={play.shown.removable() is some(spot) and scene.covers(spot)}
    role="img"
    aria-label="{scene.caption}, on {scene.street.title}"
    transform="translate({x} {y}) scale({scene.site.scale})"
  >
    <title>{scene.caption}</title>
    <ellipse class="shadow flat" cy="-1" rx={scene.picture.width * 0.55} ry="6"/>
    <g class="rising" class.floating={scene.picture.air > 0.0}>
      <Drawing picture={scene.picture}/>
    </g>
  </g>
}
