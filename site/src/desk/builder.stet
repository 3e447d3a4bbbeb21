// The tab in which the takings are spent.
import icons { Icon }
import widgets/toasts
import ../rules/works { Site, Work, reservoir_capacity, rig }
import ../scene/attractions { Building }
import ../session

table heading(site: Site) -> Str {
  :line    => "The line"
  :hilltop => "At the hilltop"
  :harbor  => "At the harbor"
}

fn benefit(work: Work) -> Text {
  match work {
    :cistern | :basin | :mill_pond => "Stores {reservoir_capacity([work])} buckets."
    :long_cars | :saloon_cars =>
      "{rig([work]).places} places, and a tank of {rig([work]).tank} buckets."
    :return_tank => "Spare downhill weight hauls water back up, for later."
    :bearings => "Cuts the margin from {rig([]).margin_kg} kg to {rig([work]).margin_kg}."
    :bakehouse => "Twice the bread goes down each morning."
    :tea_garden => "Twice the tea parties go up each afternoon."
    :observatory => "Twice the sightseers go up each evening."
    :market => "Twice the shoppers go down, and twice the baskets up."
    :sea_baths => "Twice the bathers and children go down."
    :pavilion => "Twice the dancers go down each evening."
  }
}

fn build(work: Work) {
  if session.build(work) { toasts.show("{work.label} built.", kind: :success) }
}

pub view Builder() {
  <div class="builder">
    if session.has_opened {
      <p class="alert">"The builders work only in the morning, before you open the line."</p>
    }
    for site in Site.all {
      <section>
        <div class="caption">
          <h3>{heading(site)}</h3>
          if site != :line {
            <small>
              "These double a crowd’s usual numbers. Regulars take a few days to follow."
            </small>
          }
        </div>
        <ul>
          for work in Work.all if work.site == site { <Card work={work}/> }
        </ul>
      </section>
    }
  </div>
}

view Card(work: Work) {
  live offer = session.current.offer(work)

  <li class.built={@offer == :built} tabindex="-1">
    <Emblem work={work}/>
    <div><strong>{work.label}</strong><small>{benefit(work)}</small></div>
    match @offer {
      :built => <span class="badge success">"Built"</span>
      :needs(earlier) => <small class="needs">"After {earlier.label.lower_ascii()}"</small>
      :open | :too_dear => <button
        class="small"
        class.primary={@offer == :open}
        aria-label="Build {work.label} for ${work.dollars}"
        disabled={@offer == :too_dear or session.has_opened}
        on.click={build(work)}
      >
        "${work.dollars}"
      </button>
    }
  </li>
}

view Emblem(work: Work) {
  <div class="emblem">
    match work {
      :cistern => <Icon name={icons.droplet}/>
      :basin => <Icon name={icons.droplets}/>
      :mill_pond => <Icon name={icons.waves}/>
      :long_cars | :saloon_cars => <Icon name={icons.cable_car}/>
      :return_tank => <Icon name={icons.refresh_cw}/>
      :bearings => <Icon name={icons.cog}/>
      else => <svg class="scene" viewBox="-44 -72 88 88" aria-hidden="true">
        <Building work={work}/>
      </svg>
    }
  </div>
}
