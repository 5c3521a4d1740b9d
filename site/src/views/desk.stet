// The panel beside the sky, which follows the game from plan to result.
import widgets/tabs
import ../game
import ../progress
import ../words
import ./controls { Controls }
import ./orders { OrderCard }
import ./tally { Tally }

pub view Desk() {
  <tabs.Panel id="orders" class="desk">
    if game.phase == :aiming {
      <OrderCard order={game.order} census={game.last_tries.get(game.order)}/>
      <Controls/>
    } else {
      <OrderCard order={game.order} census={game.census}/>
      <Tally census={game.census}/>
      <p class="sent">{words.launch(game.launch)}</p>
    }
    <Buttons/>
  </tabs.Panel>
}

table Move   | label: Str {
  send       | "Send the moon"
  skip       | "Skip to the end"
  call_off   | "Call it off"
  try_again  | "Try again"
  next_order | "Next order"
}

live main_move = match game.phase {
  :aiming => Move.send
  :flying => Move.skip
  :finished => if game.is_filled { Move.next_order } else { Move.try_again }
}

fn make(move: Move, event: PointerEvent) {
  // The buttons change their meaning when they're pressed, so a double click counts only once.
  if event.click_count > 1 { return }
  match move {
    :send => game.send_moon()
    :skip => game.skip_to_end()
    :call_off | :try_again => game.aim_again()
    :next_order => game.choose(game.order.next_open(progress.filled) else :free_play)
  }

  Window.focus("main-move")
}

// The main button is one element all the way through, so that it keeps the focus.
view Buttons() {
  <footer>
    if @main_move == :skip or @main_move == :next_order {
      other = if @main_move == :skip { Move.call_off } else { Move.try_again }
      <button on.click={make(other, event)}>{other.label}</button>
    }
    <button id="main-move" class.primary={@main_move != :skip} on.click={make(@main_move, event)}>
      {@main_move.label}
    </button>
  </footer>
}
