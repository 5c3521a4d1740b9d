// The panel beside the sky, which follows the game from plan to result.
import widgets/tabs
import ../game
import ../progress
import ../words
import ./controls { Controls }
import ./orders { OrderCard }
import ./tally { Tally }

pub view Desk() {
  <tabs.Panel id="orders" class="desk">
    if game.sent is some((first, second)) {
      <OrderCard order={game.order} census={game.census}/>
      <Tally/>
      <div class="sent">
        for line in words.launches(first, second) { <p>{line}</p> }
        if game.is_second_moon { <p>{words.wait(game.hours_waited)}</p> }
      </div>
    } else {
      <OrderCard order={game.order} census={game.last_tries.get(game.order)}/>
      <Controls/>
    }
    <Buttons/>
  </tabs.Panel>
}

table Move         | label: Str {
  send             | "Send the moon"
  skip             | "Skip to the end"
  call_off         | "Call it off"
  try_again        | "Try again"
  next_order       | "Next order"
  add_second       | "Add a second moon"
  send_second      | "Send the second moon"
  aim_second_again | "Aim the second moon again"
  aim_again        | "Aim again"
  start_over       | "Start over"
}

live try_again = if game.is_second_moon { Move.aim_second_again } else { Move.try_again }

live main_move = match game.phase {
  :aiming => if game.is_second_moon { Move.send_second } else { Move.send }
  :flying => Move.skip
  :finished if game.can_add_moon => Move.add_second
  :finished => if game.is_filled { Move.next_order } else { @try_again }
}

// Three buttons only have room for short labels.
live other_move = match @main_move {
  :skip => some(Move.call_off)
  :next_order if game.is_second_moon => some(Move.aim_again)
  :next_order | :add_second => some(@try_again)
  else => none
}

fn make(move: Move, event: PointerEvent) {
  // The buttons change their meaning when they're pressed, so a double click counts only once.
  if event.click_count > 1 { return }
  match move {
    :send | :send_second => game.send_moon()
    :skip => game.skip_to_end()
    :call_off | :try_again | :aim_second_again | :aim_again => game.aim_again()
    :add_second => game.add_second_moon()
    :start_over => game.start_over()
    :next_order => game.choose(game.order.next_open(progress.filled) else :free_play)
  }

  Window.focus("main-move")
}

// The main button is one element all the way through, so that it keeps the focus.
view Buttons() {
  <footer>
    if game.is_second_moon {
      <button on.click={make(:start_over, event)}><span>{Move.start_over.label}</span></button>
    }
    if @other_move is some(other) {
      <button on.click={make(other, event)}><span>{other.label}</span></button>
    }
    <button id="main-move" class.primary={@main_move != :skip} on.click={make(@main_move, event)}>
      <span>{@main_move.label}</span>
    </button>
  </footer>
}
