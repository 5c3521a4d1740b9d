// The clock, and the buttons that pause and hurry a flight.
import icons { Icon }
import ../game { Pace }
import ../rules/flight { hours_in_flight }
import ../words

pub view Playback() {
  <div class="playback">
    <div class="clock">
      <span role="timer">{words.time(game.hour)}</span>
      <progress aria-label="The week so far" max={hours_in_flight} value={game.hour}></progress>
    </div>
    <div class="buttons">
      <button
        class="icon"
        aria-label={if game.is_paused { "Resume" } else { "Pause" }}
        on.click={game.toggle_pause()}
      >
        <Icon name={if game.is_paused { icons.play } else { icons.pause }}/>
      </button>
      <div class="segmented" role="group" aria-label="Pace">
        for pace in Pace.all {
          <button aria-pressed={game.pace == pace} on.click={game.set_pace(pace)}>
            {pace.label}
          </button>
        }
      </div>
    </div>
  </div>
}
