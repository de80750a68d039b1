import ./double_click { Shield }
import ./help { HelpButton }
import ./keys
import ./music_box { SoundButton }
import ./notes { Notes }
import ./playbill { Placard, Playbill }
import ./release { Release }
import ./replay_controls { ReplayControls }
import ./review { Review }
import ./show
import ./stage { Stage }
import ./watching
import ./winding { Winding }

view Page() {
  <main class="dark" on.keydown={keys.press(event)}>
    <div class="bill">
      <header>
        <h1>"The " <em>"Ribbon"</em> " Drop"</h1>
        <p>"Catch the roses, and stop just above the stage."</p>
        <Placard/>
      </header>
      <Playbill/>
      <footer><HelpButton/><SoundButton/></footer>
    </div>
    <div class="house">
      <div class="theater" class.replaying={watching.is_open}>
        <Stage/>
        if show.review is some(verdict) { <Review verdict={verdict}/> }
        <Release/>
        if watching.replay is some(replay) { <ReplayControls replay={replay}/> }
      </div>
      if watching.replay is some(replay) { <Notes replay={replay}/> }
    </div>
    <Winding/>
    <Shield/>
  </main>
}
