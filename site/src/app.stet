import ./views/controls { Controls }
import ./views/stage { Stage }

view Page() {
  <div class="observatory dark">
    <header><h1>"How to Ring a Planet"</h1></header>
    <main>
      <Stage/>
      <div class="desk"><Controls/></div>
    </main>
  </div>
}
