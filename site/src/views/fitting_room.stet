// Where measurements are entered, and the sizes that they come to at each maker.
import fields
import extra/data_table
import widgets/menus
import ../rules/bodies { Cut, Measure }
import ../rules/fit_notes
import ../rules/fittings { Fitting }
import ../rules/garments { Maker }
import ../rules/rooms { Room }
import ../rules/units { Unit }
import ../state/measurements
import ./double_click { is_repeat }

table how_to_take(measure: Measure) -> Str {
  :chest => "Fullest part"
  :waist => "Narrowest part"
  :hips  => "Widest part"
}

pub view FittingRoom() {
  <section class="fitting-room" aria-label="Your measurements">
    <div class="entries">
      <header>
        <h2>"Your measurements"</h2>
        <UnitSwitch/>
      </header>
      <div class="fields">
        for measure in Measure.all { <Field measure={measure}/> }
      </div>
      <Rooms/>
      <NextSizeSwitch/>
      <footer><Advice/><ExampleOrForget/></footer>
    </div>
    <div class="your-sizes" class.unmeasured={measurements.body.is_empty()}><YourSizes/></div>
  </section>
}

view UnitSwitch() {
  <div class="segmented" role="group" aria-label="Unit">
    for unit in Unit.all {
      <button
        class="small"
        aria-pressed={unit == measurements.unit}
        on.click={if not is_repeat(event) { measurements.switch_to(unit) }}
      >
        {unit.symbol}
      </button>
    }
  </div>
}

view Field(measure: Measure) {
  <label>
    {measure.label}
    <span class="input">
      <input
        id={measure.name}
        inputmode="decimal"
        autocomplete="off"
        aria-label={measure.label}
        aria-describedby="measuring-advice"
        aria-invalid={measurements.ignored.has(measure)}
        value={measurements.entry(measure)}
        on.input={measurements.enter(measure, value)}
      />
      <span class="muted">{measurements.unit.symbol}</span>
    </span>
    <small>{how_to_take(measure)}</small>
  </label>
}

view Rooms() {
  <fieldset>
    <legend>"Room you'll accept"</legend>
    <div class="fields">
      for measure in Measure.all {
        <select
          aria-label="Room at the {measure.name}"
          value={measurements.leeway.room(measure)}
          on.change={measurements.set_room(measure, value)}
        >
          for room in Room.all {
            <option value={room.name}>{measurements.unit.with_symbol(room.millimeters)}</option>
          }
        </select>
      }
    </div>
  </fieldset>
}

view NextSizeSwitch() {
  <label class="next-size">
    <input
      type="checkbox"
      role="switch"
      checked={measurements.leeway.next_size_up}
      on.click={if is_repeat(event) { event.prevent_default() }}
      on.change={measurements.set_next_size_up(checked)}
    />
    "Next size up too"
  </label>
}

view Advice() {
  <p id="measuring-advice" role="status">
    if measurements.warning is some(warning) {
      <span class="danger">{warning}</span>
    } else {
      "They stay in this browser."
    }
  </p>
}

// Each press turns this into the other. It's one button, since two would drop the focus then.
view ExampleOrForget() {
  fn press() {
    if measurements.is_blank { measurements.try_example() } else { measurements.forget() }
  }

  <button class="link" on.click={if not is_repeat(event) { press() }}>
    if measurements.is_blank { "Try an example" } else { "Forget them" }
  </button>
}

data CutRow { cut: Cut }
CutRow is fields.Fields

view YourSizes() {
  live columns = [data_table.column("cut", "Your size in", sortable: false)]
    + Maker.all.map(maker => data_table.column(maker.name, maker.label, has_data: false))
  live table = data_table.table(Cut.all.map(cut => CutRow { cut }), row => row.cut.name, @columns)

  <data_table.Table
    table={@table}
    label="Your size at each maker"
    cards={false}
    class="quiet-table"
  >
    view cell(row, field) {
      if Maker.from_name(field) is some(maker) {
        fitting = Fitting {
          body: measurements.body,
          leeway: measurements.leeway,
          maker,
          cut: row.cut,
        }
        <BestSize fitting={fitting}/>
      } else {
        {row.cut.label}
      }
    }
  </data_table.Table>
}

view BestSize(fitting: Fitting) {
  if not fitting.is_measured() {
    <span class="best unknown">"?"</span>
  } else if fit_notes.why_no_size(fitting, measurements.unit) is some(reason) {
    // A finger can't rest on a tooltip, so a press gives the reason too.
    <menus.Popover
      class="best unknown plain"
      aria-label="None in {fitting.cut.label} at {fitting.maker.label}"
      data-tip={reason}
      popup_label={reason}
      popup_class="why-none"
    >
      view label() { "None" }
      {reason}
    </menus.Popover>
  } else {
    <strong class="best">{fitting.sizes().map(size => size.label).join(", ")}</strong>
  }
}
