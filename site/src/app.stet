import ./views/carousel { Carousel }

view Page() {
  <div class="dark">
    <main class="hall"><Carousel/></main>
  </div>
}
