import site
import ./views/stage { Stage }

const config = site.Config { base: "./" }

view Page() {
  <div class="app">
    <main class="designer"><Stage/></main>
  </div>
}
