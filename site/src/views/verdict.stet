// What a flight has come to, in words, over the sky.
import ../game
import ../progress
import ../rules/order { commissions }
import ../words

pub view Verdict() {
  <div class="verdict" role="status">
    if game.phase == :finished {
      <p class="outcome" class.filled={game.is_filled}>
        {words.outcome(game.order, game.census)}
        if game.is_filled and progress.filled.size == commissions.size { ". That's all nine!" }
      </p>
      <p class="caption">{words.caption(game.census)}</p>
    }
  </div>
}
