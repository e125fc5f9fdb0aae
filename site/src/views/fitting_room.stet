// The form where measurements are entered, with the table of sizes beside it.
import ../rules/bodies { Measure }
import ../rules/rooms { Room }
import ../rules/units { Unit }
import ../state/measurements
import ./double_click { is_repeat }
import ./your_sizes { YourSizes }

table how_to_take(measure: Measure) -> Str {
  :chest => "Fullest part"
  :waist => "Narrowest part"
  :hips  => "Widest part"
}

pub view FittingRoom() {
  <section class="fitting-room" aria-label="Your measurements">
    <div class="entries">
      <header>
        <h2>"Your measurements"</h2>
        <UnitSwitch/>
      </header>
      <div class="fields">
        for measure in Measure.all { <Field measure={measure}/> }
      </div>
      <Rooms/>
      <NextSizeSwitch/>
      <footer><Advice/><ExampleOrForget/></footer>
    </div>
    <YourSizes/>
  </section>
}

view UnitSwitch() {
  <div class="segmented" role="group" aria-label="Unit">
    for unit in Unit.all {
      <button
        class="small"
        aria-pressed={unit == measurements.unit}
        on.click={if not is_repeat(event) { measurements.switch_to(unit) }}
      >
        {unit.symbol}
      </button>
    }
  </div>
}

view Field(measure: Measure) {
  <label>
    {measure.label}
    <span class="input">
      <input
        id={measure.name}
        inputmode="decimal"
        autocomplete="off"
        aria-label={measure.label}
        aria-describedby="measuring-advice"
        aria-invalid={measurements.ignored.has(measure)}
        value={measurements.entry(measure)}
        on.input={measurements.enter(measure, value)}
      />
      <span class="muted">{measurements.unit.symbol}</span>
    </span>
    <small>{how_to_take(measure)}</small>
  </label>
}

view Rooms() {
  <fieldset>
    <legend>"Room you'll accept"</legend>
    <div class="fields">
      for measure in Measure.all {
        <select
          aria-label="Room at the {measure.name}"
          value={measurements.leeway.room(measure)}
          on.change={measurements.set_room(measure, value)}
        >
          for room in Room.all {
            <option value={room.name}>{measurements.unit.with_symbol(room.millimeters)}</option>
          }
        </select>
      }
    </div>
  </fieldset>
}

view NextSizeSwitch() {
  <label class="next-size">
    <input
      type="checkbox"
      role="switch"
      checked={measurements.leeway.next_size_up}
      on.click={if is_repeat(event) { event.prevent_default() }}
      on.change={measurements.set_next_size_up(checked)}
    />
    "Next size up too"
  </label>
}

view Advice() {
  <p id="measuring-advice" role="status">
    if measurements.warning is some(warning) {
      <span class="danger">{warning}</span>
    } else {
      "They stay in this browser."
    }
  </p>
}

// Each press turns this into the other. It's one button, since two would drop the focus then.
view ExampleOrForget() {
  fn press() {
    if measurements.is_blank { measurements.try_example() } else { measurements.forget() }
  }

  <button class="link" on.click={if not is_repeat(event) { press() }}>
    if measurements.is_blank { "Try an example" } else { "Forget them" }
  </button>
}
