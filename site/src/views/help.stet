// The dialog that says how to play and how rocks are counted, and lists the keys.
import widgets/dialog
import widgets/shortcuts { Command }
import ../rules/escape { smallest_kept_whole }
import ../rules/flight { clearance_km }
import ../rules/launch { longest_delay }
import ../rules/logbook { smallest_moonlet }
import ../rules/moon { rock_count }

var is_open = false

pub fn open() { @is_open = true }

pub view Help<T: Copy + Equal + Owned>(commands: [Command<T>]) {
  if @is_open {
    <dialog.Dialog class="help" aria-label="How it works" on.close={@is_open = false}>
      <h2 tabindex="-1" autofocus>"How it works"</h2>
      <p>
        "Your moon is {rock_count} loose rocks, held together only by their own gravity. Near the planet, its near side is pulled much harder than its far side, and that tide can tear it apart. Denser rock holds on better, so iron outlasts ice."
      </p>
      <p>
        "The flight lasts a week. A thin haze rounds off the rocks' orbits, which would take collisions far longer. Then each rock is counted once:"
      </p>
      <dl class="fates">
        <dt>"Moonlet"</dt>
        <dd>
          "It's one of {smallest_moonlet} or more that have stayed together for the last whole day."
        </dd>
        <dt>"Ring"</dt>
        <dd>"It's any other rock that's still in orbit."</dd>
        <dt>"Fallen"</dt>
        <dd>"It hit the planet."</dd>
        <dt>"Escaped"</dt>
        <dd>
          "It went more than 400,000 km above the clouds. A clump of {smallest_kept_whole} or more escapes as one, once all of its rocks are that far out. Until then they're all still in orbit."
        </dd>
      </dl>
      <p>
        "In free play and the last three orders, you can add a second moon to the sky that the first one left. Its Delay slider lets that sky run on for up to {longest_delay} hours first. After that it waits until no rock is within {clearance_km.with_commas()} km of its start, and then gets a week of its own."
      </p>
      <p>
        "The same launch always gives the same result, but rubble is chaotic. If you've only just missed, a small nudge may be all that it takes."
      </p>
      <shortcuts.Sheet class="wide-only" commands={commands}/>
      <p class="wide-only">
        "Once the moon is sent, Tab to the sky to move it with the arrows, +, - and 0."
      </p>
      <footer><button class="primary" on.click={@is_open = false}>"Got it"</button></footer>
    </dialog.Dialog>
  }
}
