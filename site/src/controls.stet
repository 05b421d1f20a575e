// The bar of buttons along the bottom of the sea.
import icons { Icon }
import ./clock
import ./game
import ./planning
import ./presses
import ./rules/plan { Engine }
import ./rules/vector { compass_degrees }
import ./screens
import ./wheel

pub view Controls() {
  <div class="controls panel" role="group" aria-label="Helm">
    <p class="course">
      <small>"Course "</small><b id="course">"{compass_degrees(wheel.course).zero_pad(3)}°"</b>
    </p>
    <div class="segmented" role="group" aria-label="Engine">
      for engine in Engine.all {
        <button aria-pressed={wheel.engine == engine} on.click={game.ring(engine)}>
          {engine.label}
        </button>
      }
    </div>
    <button
      class="ghost"
      data-tip="Stop the clock, and try orders on the chart"
      data-tip-keys="L"
      disabled={not game.is_towing}
      on.click={planning.open()}
    >
      <span class="wide-only"><Icon name={icons.route}/></span>"Plan"
    </button>
    <button
      class="ghost"
      aria-label="Cast off"
      data-tip="Let go, to tow from another side"
      data-tip-keys="C"
      disabled={not game.is_towing}
      on.click={game.cast_off()}
    >
      <Icon name={icons.unlink}/><span class="wide-only">"Cast off"</span>
    </button>
    <button
      class="ghost icon"
      aria-label="Fast forward"
      data-tip="Fast forward"
      data-tip-keys="F"
      aria-pressed={clock.is_hurrying}
      disabled={not game.is_in_steady_tow}
      on.click={game.toggle_hurry()}
    >
      <Icon name={icons.fast_forward}/>
    </button>
    <button
      class="ghost"
      data-tip="Skip to the next order, or twelve hours"
      data-tip-keys="N"
      disabled={not game.is_in_steady_tow}
      on.click={game.skip_to_order()}
      on.keydown.enter={presses.ignore_repeat(event)}
    >
      <span class="wide-only"><Icon name={icons.skip_forward}/></span>"Skip"
    </button>
    <button
      class="ghost icon"
      aria-label="Pause"
      data-tip="Pause, for the chart and help"
      data-tip-keys="P"
      on.click={screens.pause()}
    >
      <Icon name={icons.pause}/>
    </button>
  </div>
}
