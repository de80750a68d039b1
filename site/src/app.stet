import ./pulling
import ./release { Release }
import ./stage { Stage }
import ./winding { Winding }

view Page() {
  <main class="dark" on.keydown.escape={pulling.cancel()}>
    <header class="bill">
      <h1>"The Ribbon Drop"</h1>
    </header>
    <div class="theater">
      <Stage/>
      <Release/>
    </div>
    <Winding/>
  </main>
}
