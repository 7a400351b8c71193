import widgets/tooltips { Tooltips }
import ./keys
import ./views/announcement { Announcement }
import ./views/board { Board }
import ./views/carousel { Carousel }
import ./views/controls { Controls }
import ./views/word_list { WordList }

view Page() {
  <div id="terminal" class="dark" tabindex="-1" on.keydown={keys.press(event)}>
    <main class="hall">
      <Carousel/>
      <div class="desk">
        <Announcement/>
        <Board/>
        <Controls/>
        <WordList/>
      </div>
    </main>
    <Tooltips/>
  </div>
}
