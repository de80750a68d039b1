import ./rules/acts
import ./stage { Stage }

view Page() {
  <main class="dark">
    <h1>"The Ribbon Drop"</h1>
    <Stage act={acts.program[0]}/>
  </main>
}
