import widgets/tooltips
import ./arrival { Arrival }
import ./charts { ChartPanel }
import ./commands
import ./controls { Controls }
import ./game
import ./instruments { AdvicePanel, BergPanel }
import ./notices { Notices }
import ./pause { PauseDialog }
import ./planner { Planner }
import ./presses
import ./sea_view { SeaView }
import ./sounds { Speaker, WebAudio }
import ./title { Title }
import ./wheel

with Speaker = WebAudio {}

view Page() {
  <main
    class="dark"
    on.mount={presses.listen()}
    on.keydown={commands.press(event)}
    on.keyup={wheel.release_key(event)}
  >
    <SeaView/>
    match game.screen {
      :title => <Title/>
      :arrival => <Arrival/>
      :sailing | :paused | :planning => {
        <BergPanel/>
        <AdvicePanel/>
        <ChartPanel/>
        <Controls/>
      }
    }
    if game.screen == :paused { <PauseDialog/> }
    if game.screen == :planning { <Planner/> }
    // The plan fills the window, and a notice would cover its orders.
    <Notices is_hidden={game.screen == :planning}/>
    <tooltips.Tooltips/>
  </main>
}
