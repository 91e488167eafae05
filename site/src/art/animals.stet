import ../language/things { Thing }

view Eye(x: Int, y: Int) { <circle class="ink blink" cx={x} cy={y} r="1.6"/> }

pub view Duck() {
  <path class="flame fine" d="M-6 -6 V0 h7 l-4 -3 v-3 M3 -6 V0 h7 l-4 -3 v-3"/>
  <path class="flame" d="M16 -36 q7 2 11 0 q0 8 -11 7 Z"/>
  <path
    class="paint"
    d="M-24 -27 Q-14 -20 1 -25 A11 11 0 1 1 15 -25 C24 -12 12 -4 -1 -4 C-16 -4 -24 -12 -24 -27 Z"
  />
  <path class="shade fine" d="M-13 -18 q8 1 17 -1 q2 9 -6 9 q-8 0 -11 -8 Z"/>
  <Eye x={11} y={-36}/>
}

pub view Cat(thing: Thing) {
  <path class="shade wag" d="M-10 -1 C-28 0 -20 -18 -26 -24 q2 -6 7 -2 C-13 -18 -19 -7 -10 -7 Z"/>
  <path class="paint" d="M-13 0 Q-16 -18 -5 -26 H9 Q19 -18 16 0 Z"/>
  <path class="pale flat" d="M-3 -22 h10 q2 10 -5 14 q-7 -4 -5 -14"/>
  <path class="line fine" d="M-3 0 v-7 M7 0 v-7"/>
  if thing.is_giant() {
    <path
      class="roof"
      d="M2 -51 q8 -3 11 4 q8 0 7 8 q6 6 0 12 q1 8 -8 9 q-4 7 -10 3 q-6 4 -10 -3 q-9 -1 -8 -9 q-6 -6 0 -12 q-1 -8 7 -8 q3 -7 11 -4 Z"
    />
  }
  <path class="paint" d="M-10 -34 l0 -13 l8 6 h8 l8 -6 l0 13 C18 -18 -14 -18 -10 -34 Z"/>
  <path
    class="line fine"
    d="M-1 -27 q2 2 3 -2 q1 4 3 2 M-7 -29 l-8 -1 m8 3 l-7 2 M11 -29 l8 -1 m-8 3 l7 2"
  />
  <Eye x={-3} y={-33}/>
  <Eye x={7} y={-33}/>
}

pub view Dog() {
  <path class="shade wag" d="M-17 -19 Q-29 -24 -25 -36 Q-21 -27 -14 -25 Z"/>
  <path class="paint" d="M-20 0 V-18 Q-20 -26 -10 -26 H14 V0 H7 V-9 H-13 V0 Z"/>
  <path class="pale flat" d="M-12 -25 h11 q0 9 -6 9 q-5 0 -5 -9"/>
  <path class="flame fine" d="M2 -27 l14 4 l-1 4 l-15 -4 Z"/>
  <path class="paint" d="M2 -34 C2 -47 19 -47 20 -37 l7 2 q2 10 -11 11 Q2 -23 2 -34 Z"/>
  <path class="roof" d="M7 -43 Q-4 -42 -1 -27 Q9 -27 7 -43 Z"/>
  <circle class="ink" cx="27" cy="-34" r="2.4"/>
  <path class="line fine" d="M17 -29 q3 2 6 1"/>
  <Eye x={14} y={-37}/>
}

pub view Whale() {
  <path
    class="water fine flicker"
    d="M16 -40 q-2 -10 -10 -9 q6 -8 10 3 q4 -11 10 -3 q-8 -1 -10 9 Z"
  />
  <path
    class="paint"
    d="M43 -14 C44 -46 -2 -48 -14 -24 Q-26 -12 -30 -28 Q-21 -32 -21 -41 Q-30 -41 -33 -35 Q-37 -41 -45 -39 Q-44 -30 -37 -28 C-37 -4 -16 0 8 0 H26 Q42 0 43 -14 Z"
  />
  <path class="pale fine" d="M43 -13 Q26 -8 16 -14 Q12 -4 -4 0 H26 Q41 0 43 -13 Z"/>
  <path class="shade fine" d="M6 -14 q-2 10 -13 9 q1 -8 6 -11"/>
  <Eye x={21} y={-22}/>
}
