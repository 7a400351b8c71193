import ./keys
import ./views/board { Board }
import ./views/carousel { Carousel }

view Page() {
  <div id="terminal" class="dark" tabindex="-1" on.keydown={keys.press(event)}>
    <main class="hall">
      <Carousel/>
      <div class="desk">
        <Board/>
      </div>
    </main>
  </div>
}
