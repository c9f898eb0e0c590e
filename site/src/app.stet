import ./views/census { Census }
import ./views/crate { Crate }
import ./views/inspector { Inspector }
import ./views/score { Score }
import ./views/shopper { ShopperNote }
import ./views/stage { Stage }

view Page() {
  <main class="market">
    <header class="sign">
      <h1>"Mice " <i>"in the"</i> " Oranges"</h1>
      <Score/>
    </header>
    <Stage/>
    <div class="counter"><Crate/></div>
    <div class="notes">
      <Inspector/>
      <ShopperNote/>
      <Census/>
    </div>
  </main>
}
