import ../puzzles/catalog { Puzzle }
import ../town/residents { Resident }

pub table Hat | outline: Str {
  boater      | "M-10 -29 h20 v-2 h-5 v-5 h-10 v5 h-5 Z"
  cap         | "M-7 -28 a7 7 0 0 1 14 -2 l4 2 Z"
  helmet      | "M-10 -28 l3 -2 a7 7 0 0 1 14 0 l3 2 Z"
  crown       | "M-6 -30 l-1 -8 l4 3 l3 -5 l3 5 l4 -3 l-1 8 Z"
  topper      | "M-9 -29 h18 v-2 h-4 l1 -9 h-12 l1 9 h-4 Z"
  bun         | "M-7 -25 q-1 -7 4 -8 a3.5 3.5 0 1 1 6 0 q5 1 4 8 q-5 -1 -7 -5 q-2 4 -7 5 Z"
  bob         | "M-8 -20 q-3 -14 8 -14 t8 14 h-2 q1 -7 -3 -10 q-4 3 -8 2 q-2 3 -1 8 Z"
}

pub data Look { hat: Hat, hat_color: Literal, coat: Literal, skin: Literal }

fn Look.new(hat: Hat, hat_color: Literal, coat: Literal, skin: Literal) -> Look {
  Look { hat, hat_color, coat, skin }
}

pub table look_of(resident: Resident) -> Look {
  :mallard    => Look(:boater, "#f8c947", "#2f8f6b", "#f7d3b5")
  :otto       => Look(:cap, "#e85648", "#4f8fe6", "#b9805a")
  :rosa       => Look(:cap, "#fffdf6", "#34497a", "#dca47c")
  :flo        => Look(:helmet, "#ffd23e", "#e85648", "#f7d3b5")
  :ampersand  => Look(:crown, "#f8c947", "#b23a6b", "#a36c48")
  :violet     => Look(:bun, "#cfc8d6", "#a56bd6", "#f0c29e")
  :noah       => Look(:helmet, "#4fa8e6", "#ffd23e", "#c98f66")
  :earl       => Look(:topper, "#8b8794", "#b8b4bf", "#f7d3b5")
  :wick       => Look(:cap, "#34497a", "#fffdf6", "#a36c48")
  :clementine => Look(:bob, "#d9622b", "#fa9132", "#f7d3b5")
  :dash       => Look(:bun, "#43322f", "#7cd0e0", "#e8bb90")
  :fern       => Look(:boater, "#ecd9b4", "#74ad5c", "#b9805a")
  :ash        => Look(:bob, "#fffdf6", "#8d5f3f", "#dca47c")
  :maybe      => Look(:topper, "#c3c6f5", "#dcdffb", "#f4f5ff")
  :dorothy    => Look(:bob, "#6b4226", "#ee8fb0", "#c98f66")
  :asterisk   => Look(:helmet, "#fffdf6", "#f5823a", "#a36c48")
}

pub table visitor_look(puzzle: Puzzle) -> Look {
  :mansion or :encore => Look(:topper, "#34497a", "#2f8f6b", "#f7d3b5")
  :neighbors          => Look(:bun, "#8b8794", "#b23a6b", "#b9805a")
  :paint              => Look(:cap, "#fffdf6", "#e85648", "#dca47c")
  :party              => Look(:boater, "#ee8fb0", "#a56bd6", "#a36c48")
  :oxford             => Look(:cap, "#43322f", "#34497a", "#f0c29e")
  :monster            => Look(:cap, "#2f8f6b", "#8d5f3f", "#c98f66")
  :zoo                => Look(:helmet, "#ecd9b4", "#74ad5c", "#f7d3b5")
  :storm              => Look(:crown, "#cfc8d6", "#2f8f6b", "#b9805a")
  :moon               => Look(:bob, "#43322f", "#4f8fe6", "#dca47c")
  :row                => Look(:helmet, "#74ad5c", "#8d5f3f", "#a36c48")
  :forecast           => Look(:helmet, "#ffd23e", "#ffd23e", "#f0c29e")
  :volcano            => Look(:topper, "#43322f", "#fa9132", "#c98f66")
  :wedding            => Look(:boater, "#f8c947", "#74ad5c", "#f7d3b5")
  :packing            => Look(:cap, "#e85648", "#34497a", "#b9805a")
  :diddle             => Look(:bun, "#fffdf6", "#7cd0e0", "#dca47c")
  :circus             => Look(:helmet, "#fffdf6", "#fa9132", "#a36c48")
  :rocket             => Look(:bob, "#f8c947", "#e85648", "#f0c29e")
  :quantum            => Look(:bob, "#cfc8d6", "#fffdf6", "#c98f66")
  :castle             => Look(:crown, "#f8c947", "#c3c6f5", "#f7d3b5")
}

pub view Person(look: Look) {
  <g stroke-width="1">
    <path d="M-3 -5 V0 h-2 M3 -5 V0 h2" class="line" stroke-width="2"/>
    <path fill={look.coat} d="M-8 -4 Q-8 -20 0 -20 T8 -4 Z"/>
    <circle fill={look.skin} cy="-25" r="7"/>
    <path class="line" stroke-width="1.6" d="M-2.6 -25.5 h0 M2.6 -25.5 h0 M0 -14 h0 M0 -10 h0"/>
    <path class="line fine" d="M-2 -22.5 q2 2 4 0"/>
    <path fill={look.hat_color} d={look.hat.outline}/>
  </g>
}

pub view Portrait(look: Look) {
  <svg class="art portrait" viewBox="-16 -43 32 32" aria-hidden="true">
    <Person look={look}/>
  </svg>
}
