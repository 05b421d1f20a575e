import widgets/tooltips
import ./commands
import ./controls { Controls }
import ./sea_view { SeaView }
import ./wheel

view Page() {
  <main class="dark" on.keydown={commands.press(event)} on.keyup={wheel.release_key(event)}>
    <SeaView/>
    <Controls/>
    <tooltips.Tooltips/>
  </main>
}
