import site
import widgets/tooltips
import ./views/desk { Desk }
import ./views/orders { OrderTabs }
import ./views/stage { Stage }

// The forces run several times faster as Wasm.
const config = site.Config { base: "./", wasm: ["site/src/rules/physics"] }

view Page() {
  <div class="observatory dark">
    <header>
      <h1>"How to Ring a Planet"</h1>
      <OrderTabs/>
    </header>
    <main>
      <Stage/>
      <Desk/>
    </main>
    <tooltips.Tooltips/>
  </div>
}
