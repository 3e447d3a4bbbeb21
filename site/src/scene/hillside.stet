// The land and the sea. Houses go up on the slope as the railway gains regulars.

const first_houses = 5
const regulars_to_a_house = 25

// In the order that they're built.
const plots: List<(Int, Int)> = [
  (236, 372), (300, 292), (690, 330), (612, 452), (372, 226), (196, 398), (736, 318), (566, 470),
  (278, 338), (654, 388), (338, 258), (668, 470), (706, 396), (416, 204), (608, 396), (324, 312),
  (764, 384), (722, 462), (392, 260), (520, 486), (772, 456), (654, 296), (776, 300), (452, 216),
]

const trees: List<(Int, Int)> = [
  (258, 312), (352, 204), (168, 402), (640, 334), (790, 344), (694, 424), (578, 424), (474, 490),
  (750, 424), (430, 246), (712, 274), (362, 292), (640, 494), (790, 490),
]

pub view Hillside(regulars: Int) {
  live house_count = min(first_houses + regulars / regulars_to_a_house, plots.size)

  <rect class="far-sea" y="372" width="400" height="100"/>
  <path class="far-hills" d="M70 373q50-30 100-26t90-50t120-20v97z"/>
  <path class="far-hills" d="M440 170q60-70 140-62t220-50v120z"/>
  <path
    class="hill"
    d="M110 456C170 400 200 350 262 290S340 166 410 164H716q34-4 46-26q10-12 38-12V520H110z"
  />
  <path class="hill-shade" d="M250 520L580 218H800V520z"/>
  <path class="meadow" d="M470 520q60-90 170-110t160-60V520z"/>
  <Quarry/>
  for i, (x, y) in trees key i { <Tree x={x} y={y}/> }
  for i, (x, y) in plots[..@house_count] key i { <House x={x} y={y} paint={i % 4}/> }
}

view Quarry() {
  <g transform="translate(728 222)">
    <path class="rock" d="M0 40l10-26l18-10l44-4v40z"/>
    <path class="rock-shade" d="M22 40v-14h16v-12h34v26z"/>
    <path class="wall" d="M2 42v-8h12v8zm15 0v-8h12v8zm-8-9v-8h12v8z"/>
  </g>
}

view Tree(x: Int, y: Int) {
  <g transform="translate({x} {y})">
    <rect class="timber" x="-1.5" y="-8" width="3" height="9"/>
    <path class="leaves" d="M0-32q12 10 10 19q-2 7-10 7t-10-7q-2-9 10-19z"/>
  </g>
}

view House(x: Int, y: Int, paint: Int) {
  <g class="house" transform="translate({x} {y})">
    <rect class="paint-{paint}" x="-15" y="-21" width="30" height="21"/>
    <path
      class={if paint % 2 == 0 { "tiles" } else { "slate" }}
      d="M-18-20l7-12h14v-5h5v5h3l7 12z"
    />
    <path class="window" d="M-11-16h6v7h-6zm16 0h6v7h-6z"/>
    <rect class="timber" x="-3" y="-11" width="6" height="11"/>
  </g>
}

pub view Sea() {
  <path class="rock-shade" d="M180 524v-8h90l40-16H800v24z"/>
  <rect class="sea" y="518" width="800" height="42"/>
  <g class="waves">
    for i in 0..9 {
      <path d="M{i * 95 - 10} {530 + i * 7 % 22}q6-5 12 0t12 0t12 0"/>
    }
  </g>
  <g transform="translate(392 540)">
    <g class="boat">
      <path class="timber" d="M-28-8h58l-10 12h-40zM-1-8v-44h2v44z"/>
      <path class="wall" d="M3-50q22 18 22 38h-22z"/>
      <path class="tiles" d="M-3-42l-18 30h18z"/>
    </g>
  </g>
}
