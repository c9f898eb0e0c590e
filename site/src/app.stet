import ./views/crate { Crate }
import ./views/stage { Stage }

view Page() {
  <main class="market">
    <Stage/>
    <div class="counter"><Crate/></div>
  </main>
}
