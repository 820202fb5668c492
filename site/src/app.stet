// The page.
import ./stage { Stage }

view Page() {
  <main class="dark"><div class="stage"><Stage/></div></main>
}
