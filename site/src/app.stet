import ./views/stage { Stage }

view Page() {
  <main class="market">
    <Stage/>
  </main>
}
