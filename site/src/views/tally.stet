// Where every rock is, by fate and by material.
import ../rules/census { Census }
import ../rules/material { Material, Mix }
import ../rules/moon { rock_count }
import ../words

pub view Tally(census: Census) {
  <section class="tally" aria-label="Where the rocks are">
    <h3>"All {rock_count} rocks"</h3>
    <ul>
      <Share label="Ring" mix={census.ring}/>
      for i, mix in census.moonlets_by_size() key i { <Share label="Moonlet {i + 1}" mix={mix}/> }
      if census.moonlets.is_empty() { <Share label="Moonlets" mix={Mix {}}/> }
      <Share label="Fallen" mix={census.fallen}/>
      <Share label="Escaped" mix={census.escaped}/>
    </ul>
  </section>
}

view Share(label: Str, mix: Mix) {
  <li class.none={mix.total() == 0}>
    <span class="name">{label}</span>
    <span class="bar" role="img" tabindex="0" aria-label={words.mix(mix)} data-tip={words.mix(mix)}>
      for material in Material.all {
        <i
          class="fill-{material.name}"
          style.width="{100.0 * F64(mix.of(material)) / F64(rock_count)}%"
        ></i>
      }
    </span>
    <b>"{mix.total()}"</b>
  </li>
}
