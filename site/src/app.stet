import ./art/figure { Effects, Figure }
import ./language/things { Thing }
import ./language/wonders { Wonder }
import ./language/words { Noun }

view Page() {
  things = Noun.all.map(noun => Thing { noun }) + Wonder.all.map(wonder => wonder.thing())

  <main class="light">
    <Effects/>
    <svg class="art" viewBox="0 0 960 520" role="img" aria-label="Every figure">
      for index, thing in things key index {
        <g transform="translate({60 + index % 8 * 120} {110 + index / 8 * 125})">
          <Figure thing={thing}/>
        </g>
      }
    </svg>
  </main>
}
