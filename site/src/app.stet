import widgets/tooltips
import ./charts { ChartPanel }
import ./commands
import ./controls { Controls }
import ./instruments { AdvicePanel, BergPanel }
import ./sea_view { SeaView }
import ./wheel

view Page() {
  <main class="dark" on.keydown={commands.press(event)} on.keyup={wheel.release_key(event)}>
    <SeaView/>
    <BergPanel/>
    <AdvicePanel/>
    <ChartPanel/>
    <Controls/>
    <tooltips.Tooltips/>
  </main>
}
