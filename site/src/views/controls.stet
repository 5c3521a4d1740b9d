// The choices that make up a launch.
import browser
import ../game
import ../paint/rubble
import ../rules/launch { Launch }
import ../rules/material { Material }
import ../rules/moon { Moon }
import ../rules/vector { Vector }
import ../words

pub view Controls() {
  live chosen = game.launch

  <fieldset class="moons">
    <legend>"Moon"</legend>
    for moon in Moon.all {
      <label>
        <input
          type="radio"
          name="moon"
          checked={@chosen.moon == moon}
          on.change={game.aim(Launch { ..game.launch, moon })}
        />
        <canvas
          width="120"
          height="120"
          aria-hidden="true"
          on.mount={paint_swatch(element, moon)}
        ></canvas>
        <span>{moon.label}</span>
      </label>
    }
  </fieldset>
  <Layers moon={@chosen.moon}/>
  <Slider
    label="Closest pass"
    reading={words.height(@chosen)}
    low="Grazing"
    high="Distant"
    min={launch.lowest}
    max={launch.highest}
    value={@chosen.height}
    on.input={game.aim(Launch { ..game.launch, height: value })}
  />
  <Slider
    label="Speed"
    reading={words.speed(@chosen)}
    low="Captured"
    high="Flung away"
    min={launch.slowest}
    max={launch.fastest}
    value={@chosen.speed}
    on.input={game.aim(Launch { ..game.launch, speed: value })}
  />
  <Slider
    label="Spin"
    reading={words.spin(@chosen)}
    low="Resists the tide"
    high="Helps it tear"
    min={-launch.most_spin}
    max={launch.most_spin}
    value={@chosen.spin}
    on.input={game.aim(Launch { ..game.launch, spin: value })}
  />
  if game.is_second_moon {
    <Slider
      label="Delay"
      reading={words.delay(@chosen)}
      low="At once"
      high="A day later"
      min={0}
      max={launch.longest_delay}
      value={@chosen.delay}
      on.input={game.aim(Launch { ..game.launch, delay: value })}
    />
  }
}

fn paint_swatch(canvas: HTMLCanvasElement, moon: Moon) {
  pen = canvas.get_context("2d") else return
  rubble.paint_moon(pen, moon, Vector { x: 60.0, y: 60.0 }, 190.0, 0.0)
}

view Layers(moon: Moon) {
  <div class="layers">
    <p>{moon.description}</p>
    <ul aria-label="Its rocks">
      for material in Material.all {
        count = moon.count_of(material)
        if count > 0 {
          <li class="chip-{material.name}">"{count} {material.name}"</li>
        }
      }
    </ul>
  </div>
}

view Slider(label: Str, reading: Str, low: Str, high: Str, ...input) {
  <div class="slider">
    <b>{label}</b>
    <span class="reading">{reading}</span>
    <input type="range" aria-label={label} aria-valuetext={reading} .../>
    <small>{low}</small>
    <small>{high}</small>
  </div>
}
