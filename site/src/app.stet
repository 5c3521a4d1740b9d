import icons { Icon }
import site
import widgets/toasts
import widgets/tooltips
import ./game
import ./links
import ./progress
import ./views/desk { Desk }
import ./views/gallery
import ./views/help
import ./views/keys
import ./views/orders { OrderTabs }
import ./views/stage { Stage }

// The forces run several times faster as Wasm.
const config = site.Config { base: "./", wasm: ["site/src/rules/physics"] }

// Nothing but the end of a flight marks an order as filled.
claim never uses progress.mark_filled except [game.finish]

task open_link { links.follow() }

view Page() {
  <div class="observatory dark" on.keydown={keys.press(event)}>
    <header>
      <h1>"How to Ring a Planet"</h1>
      <OrderTabs/>
      <button class="ghost end" on.click={gallery.open_album()}>
        <Icon name={icons.images}/>"Album"
      </button>
      <button
        class="ghost icon"
        aria-label="How it works"
        data-tip="How it works"
        on.click={help.open()}
      >
        <Icon name={icons.circle_question_mark}/>
      </button>
    </header>
    <main>
      <Stage/>
      <Desk/>
    </main>
    <gallery.Gallery/>
    <help.Help commands={keys.commands}/>
    <toasts.ToastList/>
    <tooltips.Tooltips/>
  </div>
}
