/* The colors and movements of the figures. Each has one main color, which an adjective repaints. */
.effects { position: absolute; width: 0; height: 0 }
.art { stroke: var(--ink); stroke-width: 1.4; stroke-linejoin: round; stroke-linecap: round }

.figure { --roof: color-mix(in oklab, var(--paint) 62%, #40222a); --rock: var(--paint); --glass: #c5e8f2 }
.a-house { --paint: #fbecce }
.a-tower, .a-bridge { --paint: #d9d2c5 }
.a-mill { --paint: #ecd9b4 }
.a-boat { --paint: #c0915f }
.a-tree { --paint: #74ad5c }
.a-hill { --paint: #86b85c }
.a-pond { --paint: #8ccde0 }
.a-duck { --paint: #fff3c4 }
.a-cat { --paint: #ebbd84 }
.a-dog { --paint: #cba47f }
.a-whale { --paint: #8ea6bd }
.a-teapot { --paint: #f0bcc4 }
.a-cloud { --paint: #fff }
.a-moon { --paint: #f6f0d2 }
.paint-none { --rock: #a59a97 }
.paint-none:is(.a-house, .a-tower, .a-mill) { --roof: #cf7254 }
.paint-none.a-cat { --roof: #b9682f }
.paint-none.a-cloud.glowing { --paint: #8f93ab }
.paint-none.a-pond.snowy { --paint: #dcf3fa }
.paint-red { --paint: #e85648 }
.paint-yellow { --paint: #ffd23e }
.paint-blue { --paint: #4f8fe6 }
.paint-orange { --paint: #fa9132 }
.paint-green { --paint: #35b068 }
.paint-purple { --paint: #a56bd6 }
.paint-brown { --paint: #8d5f3f }
.glowing { --glass: #ffe96b }

.art .paint { fill: var(--paint) }
.art .shade { fill: color-mix(in oklab, var(--paint) 82%, #5a3a2a) }
.art .pale { fill: color-mix(in oklab, var(--paint) 35%, white) }
.art .roof { fill: var(--roof) }
.art .rock { fill: var(--rock) }
.art .glass { fill: var(--glass) }
.art .wood { fill: #a0704a }
.art .stone { fill: #bdb3a8 }
.art .white { fill: #fffdf6 }
.art .gold { fill: #f8c947 }
.art .flame { fill: #f5823a }
.art .water { fill: #7cc0e0 }
.art .room { fill: #5d4a5c }
.art .halo { fill: url(#halo) }
.art .beam { fill: #fff4a0; opacity: 0.75; animation: sweep 5s ease-in-out infinite }
.art .ink { fill: var(--ink); stroke: none }
.art .line { fill: none }
.art .fine { stroke-width: 0.9 }
.art .flat { stroke: none }
.art .faint { fill: none; stroke-width: 1; stroke-opacity: 0.3 }
.art .arch-stones { stroke-width: 7; stroke-dasharray: 1 8; stroke-linecap: butt }
.art .ripple { fill: none; stroke: #fff; stroke-opacity: 0.8 }
.art .band { fill: none; stroke: var(--band); stroke-width: 4; stroke-linecap: butt }
.art .balloon { fill: var(--band); animation: sway 3s ease-in-out infinite alternate }
.band-0 { --band: #a56bd6 }
.band-1 { --band: #4fa8e6 }
.band-2 { --band: #5cc57a }
.band-3 { --band: #ffd23e }
.band-4 { --band: #ee5f52 }

.snowy > .body { filter: url(#snow) }
.wonky { transform: skewX(-12deg) rotate(2deg) }
.mood-ghostly { opacity: 0.75; stroke: #4a4fa8; stroke-dasharray: 3 3.5 }
.figure.mood-ghostly.paint-none { --paint: #eef0ff; --roof: #c3c6f5; --rock: #dcdffb }

.spin { animation: spin 14s linear infinite }
.flap { animation: flap 0.7s ease-in-out infinite alternate }
.flake { animation: fall 3.5s linear infinite }
.smoke, .blink, .wag, .flicker { transform-box: fill-box; transform-origin: center }
.smoke { animation: smoke 3.2s ease-out infinite }
.blink { animation: blink 5s infinite }
.wag { transform-origin: bottom right; animation: flap 1.1s ease-in-out infinite alternate }
.flicker { animation: flicker 0.5s ease-in-out infinite alternate }

@keyframes spin { to { rotate: 360deg } }
@keyframes flap { to { rotate: 14deg } }
@keyframes sway { from { rotate: -3deg } to { rotate: 3deg } }
@keyframes fall { 80% { opacity: 1 } to { translate: -5px 36px; opacity: 0 } }
@keyframes smoke { from { scale: 0.5 } to { translate: 6px -18px; scale: 1.5; opacity: 0 } }
@keyframes blink { 94%, 100% { scale: 1 } 97% { scale: 1 0.1 } }
@keyframes flicker { to { scale: 0.88 1.1 } }
@keyframes sweep { 50% { scale: 0.15 1 } }
