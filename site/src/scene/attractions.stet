// The attractions. Each is drawn standing on the origin, so that the builder's list can show it
// too.
import ../rules/works { Work }

// Where each one stands in the picture.
table plot(work: Work) -> (Int, Int)? {
  :bakehouse   => (468, 166)
  :tea_garden  => (700, 166)
  :observatory => (768, 130)
  :sea_baths   => (34, 455)
  :market      => (122, 455)
  :pavilion    => (64, 392)
  else         => none
}

pub view Attractions(built: [Work]) {
  // The pavilion is out on the water, behind the others.
  for work in Work.all.reversed() if built.has(work) {
    (x, y) = plot(work) else continue
    <g class="attraction {work.name}" transform="translate({x} {y})"><Building work={work}/></g>
  }
}

pub view Building(work: Work) {
  match work {
    :bakehouse => <Bakehouse/>
    :tea_garden => <TeaGarden/>
    :observatory => <Observatory/>
    :sea_baths => <SeaBaths/>
    :market => <Market/>
    :pavilion => <Pavilion/>
    else => {}
  }
}

view Bakehouse() {
  <g class="smoke"><circle cx="19" cy="-66" r="5"/><circle cx="26" cy="-76" r="7"/></g>
  <path class="tiles" d="M13-58h10v26h-10z"/>
  <path class="paint-1" d="M-28 0v-32h56v32z"/>
  <path class="slate" d="M-32-31l10-15h44l10 15z"/>
  <path class="window" d="M-22-18h26v12h-26z"/>
  <path class="timber" d="M10 0v-19h11v19z"/>
  <path class="tiles" d="M-25-17l3-8h26l3 8z"/>
}

view TeaGarden() {
  <path class="leaves" d="M-34 0q-2-16 10-14q6-8 14-2q10-6 18 0q8-6 14 2q12-2 12 14z"/>
  for x in [-17, 17] {
    <g transform="translate({x} 0)">
      <path class="wall" d="M-1 0v-30h2v30zM-9-10h18v2h-18z"/>
      <path class="blossom" d="M-16-27q16-22 32 0z"/>
      <path class="wall" d="M-5-27q1-9 5-11q4 2 5 11z"/>
    </g>
  }
}

view Observatory() {
  <path class="timber" d="M-6-36l-20-18l4-5l20 18z"/>
  <path class="copper" d="M-20-25a20 21 0 0 1 40 0z"/>
  <path class="wall" d="M-21 0v-23h-2v-3h46v3h-2v23z"/>
  <path class="window" d="M-5 0v-12a5 5 0 0 1 10 0v12zM-16-17h5v8h-5zm27 0h5v8h-5z"/>
}

view SeaBaths() {
  for i, x in [-20, 0, 20] key i {
    <g transform="translate({x} 0)">
      <path class="wall" d="M-9 0v-30l9-9l9 9v30z"/>
      <path
        class={if i == 1 { "tiles" } else { "copper" }}
        d="M-9 0v-30h3v30zm7.5 0v-37h3v37zm7.5 0v-30h3v30zM-11-29l11-12l11 12z"
      />
    </g>
  }
}

view Market() {
  <path class="paint-3" d="M-38 0v-34h76v34z"/>
  <path
    class="window"
    d="M-32 0v-20a8 8 0 0 1 16 0v20zm24 0v-20a8 8 0 0 1 16 0v20zm24 0v-20a8 8 0 0 1 16 0v20z"
  />
  <path class="tiles" d="M-42-33l14-14h56l14 14z"/>
  <path class="wall" d="M-7-42v-16h14v16z"/>
  <path class="copper" d="M-10-57l10-10l10 10z"/>
  <circle class="slate" cy="-51" r="3.5"/>
}

view Pavilion() {
  <path class="timber" d="M-44 0h88v3h-6v11h-2v-11h-23v11h-2v-11h-22v11h-2v-11h-23v11h-2v-11h-6z"/>
  <path class="wall" d="M-32 0v-22h64v22z"/>
  <path class="window" d="M-27-17h10v13h-10zm15 0h10v13h-10zm14 0h10v13h-10zm15 0h10v13h-10z"/>
  <path class="blossom" d="M-37-21q22-6 24-14q2-10 13-14q11 4 13 14q2 8 24 14z"/>
  <path class="tiles" d="M-1-48v-15l13 4l-11 4v7z"/>
}
