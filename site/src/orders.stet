// The plan as a list, where every change can be made by keys.
import icons { Icon }
import ./game
import ./planning
import ./rules/plan { Engine, Order, Row, first_hour, last_hour }
import ./rules/vector { compass_degrees }
import ./wheel
import ./words

pub view Orders() {
  <ol class="orders" aria-label="Orders" tabindex="-1">
    <li>
      <b class="now">"Now"</b>
      <CourseField aria-label="Course now" row={:now} degrees={compass_degrees(wheel.course)}/>
      <PowerField
        aria-label="Power now"
        engine={wheel.engine}
        on.ring={planning.set_engine(value)}
      />
    </li>
    for at, order in wheel.plan.orders { <OrderRow number={at + 1} order={order}/> }
  </ol>
  <p class="hint">"Press on her track to add an order, and drag an arrow to turn it."</p>
  <NewOrder/>
}

view OrderRow(number: Int, order: Order) {
  // A row goes by its hour, so the focus has to be sent after an order that moves.
  fn retime(hour: Int) {
    if planning.change(order.hour, Order { ..order, hour }) { Window.focus("order-{hour}") }
  }

  <li>
    <b class="pin">{number}</b>
    <select
      id="order-{order.hour}"
      aria-label="Time of order {number}"
      value={order.hour}
      on.change={retime(value)}
    >
      for hour in first_hour(game.voyage)..=last_hour(game.voyage) {
        <option value={hour}>{words.clock(hour * 60)}</option>
      }
    </select>
    <CourseField
      aria-label="Course of order {number}"
      row={:order(order.hour)}
      degrees={order.degrees}
    />
    <PowerField
      aria-label="Power of order {number}"
      engine={order.engine}
      on.ring={planning.change(order.hour, Order { ..order, engine: value })}
    />
    <button
      class="ghost icon"
      aria-label="Remove order {number}"
      on.click={planning.remove(order.hour)}
    >
      <Icon name={icons.x}/>
    </button>
    if number > planning.trial.reached.size { <small class="unreached">"Not reached"</small> }
  </li>
}

view NewOrder() {
  var day = first_hour(game.voyage) / 24
  var hour = first_hour(game.voyage) % 24

  // Until they're chosen, the course and the power are those that will be in force at that hour.
  var typed: Text? = none
  var rung: Engine? = none
  live order = wheel.plan.order_at(@day * 24 + @hour)
  live course: Text = @typed else @order.degrees.zero_pad(3)
  live engine = @rung else @order.engine

  fn add() {
    if planning.read_degrees(@course) is some(degrees)
        and planning.add(Order { ..@order, degrees, engine: @engine }) {
      @typed = none
      @rung = none
    } else {
      // The reason takes its room from the list, which could leave this row out of sight.
      Window.scroll_into_view("new-order")
    }
  }

  <form id="new-order" class="new" aria-label="A new order" novalidate on.submit={add()}>
    <label>
      "Day"
      <select value={edit @day}>
        for choice in game.voyage.minutes / 1440..=last_hour(game.voyage) / 24 {
          <option value={choice}>{choice + 1}</option>
        }
      </select>
    </label>
    <label>
      "Hour"
      <select value={edit @hour}>
        for choice in 0..24 { <option value={choice}>"{choice.zero_pad(2)}:00"</option> }
      </select>
    </label>
    <label>
      "Course" <input type="number" inputmode="numeric" value={@course} on.input={@typed = value}/>
    </label>
    <label>"Power" <PowerField engine={@engine} on.ring={@rung = value}/></label>
    <button aria-label="Add order">"Add"</button>
  </form>
}

view CourseField(row: Row, degrees: Int, ...input) {
  <input
    type="number"
    inputmode="numeric"
    value={degrees.zero_pad(3)}
    on.change={planning.enter_course(row, value)}
    ...
  />
}

view PowerField(engine: Engine, on.ring: Engine, ...select) {
  <select value={engine} on.change={on.ring(value)} ...>
    for choice in Engine.all { <option value={choice.name}>{choice.label}</option> }
  </select>
}
