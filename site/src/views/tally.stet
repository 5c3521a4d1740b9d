// Where every rock is, by fate, by material and by the moon that it came from.
import ../game
import ../rules/material { Material, Mix, Origin }
import ../rules/moon { rock_count }
import ../words

live all = if game.is_second_moon { 2 * rock_count } else { rock_count }

pub view Tally() {
  <section class="tally" class.two-moons={game.is_second_moon} aria-label="Where the rocks are">
    <header>
      <h3>"All {@all} rocks"</h3>
      if game.is_second_moon {
        <small aria-hidden="true">"1st"</small>
        <small aria-hidden="true">"2nd"</small>
      }
    </header>
    <ul>
      <Share label="Ring" mix={game.census.ring}/>
      for i, mix in game.census.moonlets_by_size() key i {
        <Share label="Moonlet {i + 1}" mix={mix}/>
      }
      if game.census.moonlets.is_empty() { <Share label="Moonlets" mix={Mix {}}/> }
      <Share label="Fallen" mix={game.census.fallen}/>
      <Share label="Escaped" mix={game.census.escaped}/>
    </ul>
  </section>
}

view Share(label: Str, mix: Mix) {
  live makeup = if game.is_second_moon and mix.total() > 0 {
    "{words.mix(mix)}. {words.origins(mix)}."
  } else {
    words.mix(mix)
  }

  <li class.none={mix.total() == 0}>
    <span class="name">{label}</span>
    <span class="bar" role="img" tabindex="0" aria-label={@makeup} data-tip={@makeup}>
      for material in Material.all {
        <i
          class="fill-{material.name}"
          style.width="{100.0 * F64(mix.of(material)) / F64(@all)}%"
        ></i>
      }
    </span>
    if game.is_second_moon {
      for origin in Origin.all { <small aria-hidden="true">"{mix.from(origin)}"</small> }
    }
    <b>"{mix.total()}"</b>
  </li>
}
