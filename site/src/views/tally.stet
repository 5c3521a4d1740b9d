// Where every rock is, by fate, by material and by the moon that it came from.
import ../rules/census { Census }
import ../rules/material { Material, Mix, Origin }
import ../rules/moon { rock_count }
import ../words

pub view Tally(census: Census, has_two_moons: Bool) {
  live all = if has_two_moons { 2 * rock_count } else { rock_count }

  <section class="tally" class.two-moons={has_two_moons} aria-label="Where the rocks are">
    <header>
      <h3>"All {@all} rocks"</h3>
      if has_two_moons {
        <small aria-hidden="true">"1st"</small>
        <small aria-hidden="true">"2nd"</small>
      }
    </header>
    <ul>
      <Share label="Ring" mix={census.ring} all={@all}/>
      for i, mix in census.moonlets_by_size() key i {
        <Share label="Moonlet {i + 1}" mix={mix} all={@all}/>
      }
      if census.moonlets.is_empty() { <Share label="Moonlets" mix={Mix {}} all={@all}/> }
      <Share label="Fallen" mix={census.fallen} all={@all}/>
      <Share label="Escaped" mix={census.escaped} all={@all}/>
    </ul>
  </section>
}

view Share(label: Str, mix: Mix, all: Int) {
  live has_two_moons = all > rock_count
  live makeup = if @has_two_moons and mix.total() > 0 {
    "{words.mix(mix)}. {words.origins(mix)}."
  } else {
    words.mix(mix)
  }

  <li class.none={mix.total() == 0}>
    <span class="name">{label}</span>
    <span class="bar" role="img" tabindex="0" aria-label={@makeup} data-tip={@makeup}>
      for material in Material.all {
        <i
          class="fill-{material.name}"
          style.width="{100.0 * F64(mix.of(material)) / F64(all)}%"
        ></i>
      }
    </span>
    if @has_two_moons {
      for origin in Origin.all { <small aria-hidden="true">"{mix.from(origin)}"</small> }
    }
    <b>"{mix.total()}"</b>
  </li>
}
