import ./help { HelpButton }
import ./keys
import ./music_box { SoundButton }
import ./playbill { Placard, Playbill }
import ./release { Release }
import ./stage { Stage }
import ./winding { Winding }

view Page() {
  <main class="dark" on.keydown={keys.press(event)}>
    <div class="bill">
      <header>
        <h1>"The " <em>"Ribbon"</em> " Drop"</h1>
        <p>"Catch the roses, and stop just above the stage."</p>
        <Placard/>
      </header>
      <Playbill/>
      <footer><HelpButton/><SoundButton/></footer>
    </div>
    <div class="theater">
      <Stage/>
      <Release/>
    </div>
    <Winding/>
  </main>
}
