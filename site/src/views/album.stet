// The wonders that have been built, and the silhouettes of those that haven't.
import icons { Icon }
import ../art/drawing { Sketch }
import ../art/pictures { picture_of }
import ../game
import ../language/wonders { Wonder }
import ./booklet { Booklet }

pub view AlbumButton() {
  var is_open = false

  <button class="small" on.click={@is_open = true}>
    <Icon name={icons.sparkles}/>"Wonders {game.town.wonders.size}/{Wonder.all.size}"
  </button>
  if @is_open {
    <Booklet title="Wonders" on.close={@is_open = false}>
      <p>"None of these has a tile. Each is one adjective and one noun."</p>
      <ul class="album">
        for wonder in Wonder.all { <Entry wonder={wonder}/> }
      </ul>
    </Booklet>
  }
}

view Entry(wonder: Wonder) {
  is_found = game.town.wonders.has(wonder)

  <li class.found={is_found}>
    <Sketch picture={picture_of(wonder.thing())} label={wonder.title}/>
    <b>{wonder.title}</b>
    <small>
      if is_found { "{wonder.adjective.name} {wonder.noun.name}" } else { "not built yet" }
    </small>
  </li>
}
