// The room that a shopper allows at each measurement, and whether they'd take the next size up.
import ./bodies { Measure }
import ./size_rule { allowed }

// How far under a chart's range a measurement may be. With no room at all, anyone whose chest and
// hips are in different rows of a chart could never buy a dress. The names are in centimeters.
pub table Room | millimeters: Int {
  six          | 60
  twelve       | 120
  eighteen     | 180
}

// What a shopper will accept, beyond a size that fits.
pub data Leeway {
  chest: Room = :six,
  waist: Room = :six,
  hips: Room = :six,
  next_size_up: Bool = false,
}

pub fn Leeway.room(self, measure: Measure) -> Room {
  claim result.millimeters == 10 * allowed(self, measure)

  match measure {
    :chest => @chest
    :waist => @waist
    :hips => @hips
  }
}

pub fn Leeway.set_room(edit self, measure: Measure, room: Room) {
  claim @next_size_up == old @next_size_up
  claim every other: Measure {
    @room(other) == if other == measure { room } else { old @room(other) }
  }

  match measure {
    :chest => @chest = room
    :waist => @waist = room
    :hips => @hips = room
  }
}

// A room that's already larger stays as it is.
pub fn Leeway.raised_to(self, least: Room) -> Leeway {
  claim result.next_size_up == @next_size_up
  claim every measure: Measure {
    10 * allowed(result, measure) == max(10 * allowed(self, measure), least.millimeters)
  }

  Leeway {
    ..self,
    chest: @chest.at_least(least),
    waist: @waist.at_least(least),
    hips: @hips.at_least(least),
  }
}

fn Room.at_least(self, least: Room) -> Room {
  if @millimeters < least.millimeters { least } else { self }
}
