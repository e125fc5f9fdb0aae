import ./bodies { Body, Cut, Millimeters }
import ./rooms { Leeway, Room }
import ./samples { fitting_for }

const twelve_everywhere = Leeway { chest: :twelve, waist: :twelve, hips: :twelve }

test "a note names the worst of the fit, and where that is" {
  fitting = fitting_for(Body { chest: 900, waist: 780, hips: 1010 }, :full)
  expect describe(fitting, :s, :centimeters)
    == Note { verdict: :poor, text: "Too tight at the waist and hips" }
  expect describe(fitting, :m, :centimeters)
    == Note { verdict: :good, text: "Fits, with room at the chest" }
  expect describe(fitting, :l, :centimeters)
    == Note { verdict: :poor, text: "Too loose at the chest" }
}

test "a note says only what was measured" {
  fitting = fitting_for(Body { chest: 950 }, :full)
  expect describe(fitting, :m, :centimeters).text == "Fits your chest"
  expect describe(Fitting { ..fitting, cut: :bottom }, :m, :centimeters)
    == Note { verdict: :unknown, text: "Add your waist or hips to check the fit" }
}

test "a note changes at the very millimeter where the fit does" {
  // An M at Alder & Ash is for a chest of 92 to 98 cm.
  (chest, text) = each(
    (859, "Too loose at the chest"),
    (860, "Fits, with room at the chest"),
    (919, "Fits, with room at the chest"),
    (920, "Fits your chest"),
    (980, "Fits your chest"),
    (981, "Too tight at the chest"),
  )
  expect describe(fitting_for(Body { chest }, :top), :m, :centimeters).text == text
}

// A note's first words, with a chest, a waist and hips that each get them in that same M.
data Rung { opening: Text, lengths: List<Millimeters?> }

// These run from the best fit to the worst. Only a room of over 6 cm lets a size be loose.
const starting_ladder: List<Rung> = [
  Rung { opening: "Add your", lengths: [none, none, none] },
  Rung { opening: "Fits your", lengths: [950, 800, 1000] },
  Rung { opening: "Fits, with room", lengths: [900, 750, 950] },
  Rung { opening: "Too loose", lengths: [800, 600, 800] },
  Rung { opening: "Too tight", lengths: [1100, 1100, 1100] },
]

const ladder_with_twelve: List<Rung> = [
  Rung { opening: "Add your", lengths: [none, none, none] },
  Rung { opening: "Fits your", lengths: [950, 800, 1000] },
  Rung { opening: "Fits, with room", lengths: [900, 750, 950] },
  Rung { opening: "Loose by", lengths: [830, 680, 870] },
  Rung { opening: "Too loose", lengths: [790, 600, 800] },
  Rung { opening: "Too tight", lengths: [1100, 1100, 1100] },
]

test "a note names just the places that matter and fit worst, with or without more room" {
  (leeway, ladder) = each((Leeway {}, starting_ladder), (twelve_everywhere, ladder_with_twelve))
  ranks = [each(0..ladder.size), each(0..ladder.size), each(0..ladder.size)]
  (cut, from, to) = each((Cut.top, 0, 2), (Cut.bottom, 1, 3), (Cut.full, 0, 3))
  lengths = List.filled_by(3, at => ladder[ranks[at]].lengths[at])
  body = Body { chest: lengths[0], waist: lengths[1], hips: lengths[2] }
  text = describe(fitting_for(body, cut, leeway: leeway), :m, :centimeters).text
  worst = ranks[from..to].max() else panic("every cut has measurements")
  expect text.starts_with(ladder[worst].opening)
  for at, place in ["chest", "waist", "hips"] {
    expect text.contains(place) == (from <= at < to and ranks[at] == worst)
  }
}

test "with more room, a note still changes at the very millimeter where the fit does" {
  (room, chest, verdict, text) = each(
    (Room.twelve, 860, Verdict.good, "Fits, with room at the chest"),
    (:twelve, 859, :loose, "Loose by 6.1 cm at the chest"),
    (:twelve, 800, :loose, "Loose by 12 cm at the chest"),
    (:twelve, 799, :poor, "Too loose at the chest"),
    (:eighteen, 859, :loose, "Loose by 6.1 cm at the chest"),
    (:eighteen, 740, :loose, "Loose by 18 cm at the chest"),
    (:eighteen, 739, :poor, "Too loose at the chest"),
    (:eighteen, 981, :poor, "Too tight at the chest"),
  )
  fitting = fitting_for(Body { chest }, :top, leeway: Leeway { chest: room })
  expect describe(fitting, :m, :centimeters) == Note { verdict, text }
}

test "a loose note gives each amount, in order and in the chosen unit" {
  // That M begins at 92, 76 and 98 cm.
  body = Body { chest: 830, waist: 685, hips: 870 }
  fitting = fitting_for(body, :full, leeway: twelve_everywhere)
  expect describe(fitting, :m, :centimeters).text
    == "Loose by 9 cm at the chest, 7.5 cm at the waist and 11 cm at the hips"
  expect describe(Fitting { ..fitting, cut: :bottom }, :m, :inches).text
    == "Loose by 2.9 in at the waist and 4.3 in at the hips"
}

test "the reason for no size names just the places that are beyond their room" {
  // The waist needs Fjellby's 2XL, which begins at 116 cm for both the chest and the hips.
  fitting = fitting_for(Body { chest: 1070, waist: 1020, hips: 1050 }, :full, :fjellby)
  expect why_no_size(fitting, :centimeters)
    == "2XL would be loose by 9 cm at the chest and 11 cm at the hips"
  expect why_no_size(Fitting { ..fitting, leeway: Leeway { chest: :twelve } }, :inches)
    == "2XL would be loose by 4.3 in at the hips"
  expect why_no_size(Fitting { ..fitting, leeway: twelve_everywhere }, :centimeters) is none
}

test "if every size is tight, the reason is where the largest is, even if it's loose elsewhere" {
  (body, text) = each(
    (Body { chest: 600, waist: 1141 }, "3XL is too tight at the waist"),
    (Body { chest: 1301, waist: 1140, hips: 1361 }, "3XL is too tight at the chest and hips"),
  )
  expect why_no_size(fitting_for(body, :full), :centimeters) == text
}

test "a body below the chart is told about the smallest size, and one that isn't measured nothing" {
  fitting = fitting_for(Body { chest: 739 }, :top)
  expect why_no_size(fitting, :centimeters) == "XS would be loose by 6.1 cm at the chest"
  expect why_no_size(Fitting { ..fitting, cut: :bottom }, :centimeters) is none
}
