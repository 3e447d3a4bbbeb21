// The people, carts and loads. Each stands on the origin, and gets its color from its class.
import ../rules/cargo { Cargo }
import ../rules/crowds { Crowd }
import ../rules/day { Day }
import ../rules/riders { Rider }
import ./layout { on_stairs, stairs }

const longest_queue = 13

pub view Figure(crowd: Crowd, ...g) {
  <g class="figure crowd-{crowd.name}" ...>
    match crowd {
      :bread => <Cart outline="M-7-7q0-7 4.5-7q2.5-5 5 0q4.5 0 4.5 7z"/>
      :stone => <Cart outline="M-7-7v-7h3v-5h9v5h2v7z"/>
      :fish => <Cart outline="M-7-7v-6h2l-2-5l5 2q5-4 9 1l-2 2h2v6z"/>
      :children => <g transform="scale(0.72)"><Person/></g>
      :sightseers | :tea_parties => <Person extra="M-4-21q7-9 14 1zM2-21h1v11h-1z"/>
      :baskets => <Person extra="M3-11h7l-1 6h-5z"/>
      :dockers | :dockers_home => <Person extra="M-3.5-18q3-5 6.5-1l3 1z"/>
      :shoppers | :bathers | :dancers => <Person/>
    }
  </g>
}

view Person(extra: Str = "") {
  <path class="timber" d="M-2.5-5h2v5h-2zm3 0h2v5h-2z"/>
  <circle class="skin" cy="-17" r="3"/>
  <path class="coat" d="M-4.5-4l1.5-9q3-2 6 0l1.5 9z{extra}"/>
}

// `outline` is the SVG path of what the cart carries.
view Cart(outline: Str) {
  <path class="coat" d={outline}/>
  <path class="timber" d="M-8-7h16v3h-16z"/>
  <circle class="timber" cy="-3" r="3"/>
}

pub view CargoFigure(cargo: Cargo, ...g) {
  <g class="cargo-{cargo.name}" ...>
    match cargo {
      :piano => {
        <path class="coat" d="M-14-3v-23h-1v-3h30v3h-1v23z"/>
        <path class="wall" d="M-15-16h30v5h-30zM-4-25h8v7h-8z"/>
        for x in [-12, -8, -1, 3, 7] { <path class="coat" d="M{x}-16h2v3h-2z"/> }
      }
      :boiler => {
        <path class="slate" d="M6-20v-9h6v9zM-9-20a4 5 0 0 1 8 0z"/>
        <rect class="coat" x="-18" y="-21" width="36" height="18" rx="7"/>
        <path class="slate" d="M-11-21h2v18h-2zm20 0h2v18h-2z"/>
        <circle class="wall" cy="-12" r="3.5"/>
      }
      :bell => {
        <path class="timber" d="M-3-30h6v6h-6zM-2-7h4v4h-4z"/>
        <path class="coat" d="M-15-5q6-5 6-12a9 9 0 0 1 18 0q0 7 6 12z"/>
        <path class="timber" d="M-11-10h22v1h-22z"/>
      }
    }
    <path class="timber" d="M-17-3h34v3h-34z"/>
  </g>
}

// `step` is the distance from each rider to the one behind.
pub view Queue(riders: [Rider], step: Int, ...g) {
  <g ...>
    for place, rider in riders[..min(riders.size, longest_queue)] key place {
      <Figure crowd={rider.crowd} transform="translate({place * step} 0)"/>
    }
    if riders.size > longest_queue {
      <text class="callout" x={longest_queue * step} y="-26">"+{riders.size - longest_queue}"</text>
    }
  </g>
}

pub view Stairs(day: Day, clock: F64) {
  live route = "M" + stairs.map(point => point.text()).join("L")

  <path class="stairs" d={@route}/>
  <path class="steps" d={@route}/>
  <g class="walkers">
    for i, walker in day.walkers key i {
      point = on_stairs(walker, clock) else continue
      <Figure crowd={walker.rider.crowd} transform="translate({point.text()})"/>
    }
  </g>
}
