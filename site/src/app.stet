import ./music_box { SoundButton }
import ./playbill { Playbill }
import ./pulling
import ./release { Release }
import ./stage { Stage }
import ./winding { Winding }

view Page() {
  <main class="dark" on.keydown.escape={pulling.cancel()}>
    <div class="bill">
      <header><h1>"The " <em>"Ribbon"</em> " Drop"</h1></header>
      <Playbill/>
      <footer><SoundButton/></footer>
    </div>
    <div class="theater">
      <Stage/>
      <Release/>
    </div>
    <Winding/>
  </main>
}
