// The Leaf That Walks: a search for insects that are invisible from where the searcher starts.
import ./searcher
import ./stage { Stage }

view Page() {
  <main class="dark">
    <Stage/>
    <header></header>
    <div id="clearing"></div>
    <footer>
      <button on.click={searcher.step(:left)}>"Step left"</button>
      <button on.click={searcher.step(:right)}>"Step right"</button>
    </footer>
  </main>
}
