// What a flight has come to, in words, over the sky.
import icons { Icon }
import ../game
import ../progress
import ../rules/order { commissions }
import ../words
import ./gallery

pub view Verdict() {
  <div class="verdict" role="status">
    if game.has_result {
      <p class="outcome" class.filled={game.is_filled}>
        {words.outcome(game.order, game.census, game.is_second_moon)}
        if game.is_filled and progress.filled.size == commissions.size { ". That's all twelve!" }
      </p>
      <p class="caption">{words.caption(game.census)}</p>
    } else if game.can_add_moon {
      <p class="note">"The first week is over. This order is judged after the second."</p>
    } else if game.phase == :flying and game.hours_waited > 0 and game.hour < 24 {
      <p class="note">{words.wait(game.hours_waited)}</p>
    }
  </div>
  if game.phase == :finished and game.portrait is some(portrait) {
    <button class="see" on.click={gallery.show(portrait)}>
      <Icon name={icons.image}/>"See the portrait"
    </button>
  }
}
