import widgets/tooltips
import ./arrival { Arrival }
import ./charts { ChartPanel }
import ./commands
import ./controls { Controls }
import ./instruments { AdvicePanel, BergPanel }
import ./notices { Notices }
import ./pause { PauseDialog }
import ./plan_dialog { PlanDialog }
import ./presses
import ./screens
import ./sea_view { SeaView }
import ./sounds { Speaker, WebAudio }
import ./title { Title }
import ./wheel

with Speaker = WebAudio {}

view Page() {
  <main
    class="dark"
    on.mount={presses.listen()}
    on.keydown={commands.press(event)}
    on.keyup={wheel.release_key(event)}
  >
    <SeaView/>
    match screens.current {
      :title => <Title/>
      :arrival => <Arrival/>
      :sailing | :paused | :planning => {
        <BergPanel/>
        <AdvicePanel/>
        <ChartPanel/>
        <Controls/>
      }
    }
    if screens.current == :paused { <PauseDialog/> }
    if screens.current == :planning { <PlanDialog/> }
    // The plan fills the window, and a notice would cover its orders.
    <Notices is_hidden={screens.current == :planning}/>
    <tooltips.Tooltips/>
  </main>
}
