import widgets/tooltips
import ./views/desk { Desk }
import ./views/stage { Stage }

view Page() {
  <div class="observatory dark">
    <header><h1>"How to Ring a Planet"</h1></header>
    <main>
      <Stage/>
      <Desk/>
    </main>
    <tooltips.Tooltips/>
  </div>
}
