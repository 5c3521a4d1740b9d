// The panel beside the sky, which follows the game from plan to result.
import icons { Icon }
import ../game
import ../words
import ./controls { Controls }
import ./tally { Tally }

pub view Desk() {
  <div class="desk">
    if game.phase == :aiming {
      <Controls/>
    } else {
      <Tally census={game.census}/>
      <p class="sent">{words.launch(game.launch)}</p>
    }
    <footer>
      match game.phase {
        :aiming => <button class="primary" on.click={game.send_moon()}>
          <Icon name={icons.orbit}/>"Send the moon"
        </button>
        :flying => {
          <button on.click={game.aim_again()}>"Call it off"</button>
          <button disabled={game.is_skipping and not game.is_paused} on.click={game.skip_to_end()}>
            "Skip to the end"
          </button>
        }
        :finished => <button class="primary" on.click={game.aim_again()}>"Try again"</button>
      }
    </footer>
  </div>
}
