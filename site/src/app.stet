import ./show
import ./stage { Stage }

view Page() {
  <main class="dark">
    <h1>"The Ribbon Drop"</h1>
    <button on.click={show.let_go()}>"Let go"</button>
    <Stage/>
  </main>
}
