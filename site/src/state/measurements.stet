// The shopper's measurements and leeway. They're saved in this browser, and never go into a link.
import json { Json }
import storage
import widgets/toasts
import ../rules/bodies { Body, Measure }
import ../rules/entries { Entries }
import ../rules/rooms { Leeway, Room }
import ../rules/units { Unit }

data Saved { body: Body = Body {}, unit: Unit = :centimeters, leeway: Leeway = Leeway {} }
Saved is Json

const example = Body { chest: 950, waist: 780, hips: 1010 }

var typed = Map<Measure, Text>()

live saved = storage.slot("measurements", Saved {}, on.outside_change: @typed.clear())

pub live body = @saved.value.body
pub live unit = @saved.value.unit
pub live leeway = @saved.value.leeway

live current = Entries { body: @body, unit: @unit, typed: @typed }
pub live ignored = @current.ignored()
pub live warning = @current.warning()
pub live is_blank = @body.is_empty() and @ignored.is_empty()

pub fn entry(measure: Measure) -> Text { @current.text(measure) }

pub fn enter(measure: Measure, text: Str) {
  length = @unit.read(text)
  @typed[measure] = text
  @saved.change(it => it.body.set(measure, length))
}

pub fn set_room(measure: Measure, room: Room) {
  @saved.change(it => it.leeway.set_room(measure, room))
}

pub fn raise_rooms(least: Room) { @saved.change(it => it.leeway = it.leeway.raised_to(least)) }

pub fn set_next_size_up(is_on: Bool) { @saved.change(it => it.leeway.next_size_up = is_on) }

pub fn try_example() { replace_all(example, @leeway) }

fn replace_all(new_body: Body, new_leeway: Leeway) {
  @typed.clear()
  @saved.change(it => {
    it.body = new_body
    it.leeway = new_leeway
  })
}

pub action forget() {
  overlap if running

  (old_body, old_leeway) = (copy @body, copy @leeway)
  replace_all(Body {}, Leeway {})
  if old_body.is_empty() and old_leeway == Leeway {} { return }
  if await toasts.show_with_button("Forgot your measurements.", "Undo") {
    replace_all(old_body, old_leeway)
  }
}

pub fn switch_to(new_unit: Unit) {
  switched = @current.switched_to(new_unit)
  @typed = switched.typed
  @saved.set(Saved { ..@saved.value, body: switched.body, unit: switched.unit })
}
