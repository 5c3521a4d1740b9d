// The row of orders to choose from, and the card that says what the chosen one asks for.
import icons { Icon }
import widgets/tabs
import ../game
import ../progress
import ../rules/census { Census }
import ../rules/order { Order, commissions }
import ../rules/wish { Wish }
import ../words

pub view OrderTabs() {
  <tabs.Tabs
    id="orders"
    class="orders"
    aria-label="Orders"
    items={Order.all}
    selected={game.order}
    on.select={game.choose(value)}
  >
    view label(order) {
      if order == :free_play {
        <span class="stamp wide">"Free play"</span>
      } else {
        is_filled = progress.filled.has(order)
        <span class="stamp" class.filled={is_filled} data-tip={order.title} aria-hidden="true">
          if is_filled { <Icon name={icons.check}/> } else { "{Int(order) + 1}" }
        </span>
        <span class="sr-only">
          {order.title} if is_filled { ", filled" }
        </span>
      }
    }
  </tabs.Tabs>
}

// `census` is the flight in progress or the last one tried, if there is one.
pub view OrderCard(order: Order, census: Census?) {
  <article class="order">
    <p class="from">
      if order == :free_play {
        "No order"
      } else {
        "Order {Int(order) + 1} of {commissions.size}, from {order.planet.label}"
        if order.needs_second_moon() { " · two moons" }
      }
    </p>
    <h2>{order.title}</h2>
    <p class="request">{order.request()}</p>
    if not order.wishes().is_empty() {
      <ul class="wishes" aria-label="What the order needs">
        for i, wish in order.wishes() key i { <WishRow wish={wish} census={census}/> }
      </ul>
    }
    if game.phase == :aiming {
      <Hint order={order} has_tried={census is not none} key={order}/>
    }
  </article>
}

view WishRow(wish: Wish, census: Census?) {
  live is_met = census.map(it => wish.is_met(it))

  // A wish can't be missed until the order's last week is over.
  live is_final = game.phase == :aiming or game.has_result

  <li class.met={@is_met == true} class.missed={@is_met == false and @is_final}>
    if @is_met is some(met) and (met or @is_final) {
      <span role="img" aria-label={if met { "Met" } else { "Not met" }}>
        <Icon name={if met { icons.circle_check } else { icons.circle_x }}/>
      </span>
    } else {
      <span><Icon name={icons.circle_dashed}/></span>
    }
    <span class="wanted">{words.wish(wish)}</span>
    if census is some(counted) { <b>{words.reading(wish.measure, counted)}</b> }
  </li>
}

view Hint(order: Order, has_tried: Bool) {
  var is_open = false

  <div class="aside">
    <button class="link" aria-expanded={@is_open} on.click={@is_open = not @is_open}>"Hint"</button>
    if has_tried and order != :free_play { <span>"Figures are from your last try"</span> }
  </div>
  if @is_open {
    <p class="hint">
      "{order.hint()} "
      <button class="link" on.click={game.take_hint()}>
        if game.hint_starts_over {
          "Start over, and set up both moons"
        } else if order.needs_second_moon() {
          "Set up both moons for me"
        } else {
          "Set it up for me"
        }
      </button>
    </p>
  }
}
