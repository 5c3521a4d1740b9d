import icons { Icon }
import site
import widgets/toasts
import widgets/tooltips
import ./views/desk { Desk }
import ./views/gallery
import ./views/orders { OrderTabs }
import ./views/stage { Stage }

// The forces run several times faster as Wasm.
const config = site.Config { base: "./", wasm: ["site/src/rules/physics"] }

view Page() {
  <div class="observatory dark">
    <header>
      <h1>"How to Ring a Planet"</h1>
      <OrderTabs/>
      <button class="ghost end" on.click={gallery.open_album()}>
        <Icon name={icons.images}/>"Album"
      </button>
    </header>
    <main>
      <Stage/>
      <Desk/>
    </main>
    <gallery.Gallery/>
    <toasts.ToastList/>
    <tooltips.Tooltips/>
  </div>
}
