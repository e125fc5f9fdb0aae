import ./sizing { Body, Cut, Leeway, Millimeters, Room }

test "a note names the worst of the fit, and where that is" {
  fitting = Fitting { body: Body { chest: 900, waist: 780, hips: 1010 }, maker: :alder, cut: :full }
  expect describe(fitting, :s, :centimeters)
    == Note { verdict: :poor, text: "Too tight at the waist and hips" }
  expect describe(fitting, :m, :centimeters)
    == Note { verdict: :good, text: "Fits, with room at the chest" }
  expect describe(fitting, :l, :centimeters)
    == Note { verdict: :poor, text: "Too loose at the chest" }
}

test "a note says only what was measured" {
  fitting = Fitting { body: Body { chest: 950 }, maker: :alder, cut: :full }
  expect describe(fitting, :m, :centimeters).text == "Fits your chest"
  expect describe(Fitting { ..fitting, cut: :bottom }, :m, :centimeters)
    == Note { verdict: :unknown, text: "Add your waist or hips to check the fit" }
}

test "a note changes at the very millimeter where the fit does" {
  // An M at Alder & Ash is for a chest of 92 to 98 cm.
  (chest, text) = each(
    (859, "Too loose at the chest"),
    (860, "Fits, with room at the chest"),
    (919, "Fits, with room at the chest"),
    (920, "Fits your chest"),
    (980, "Fits your chest"),
    (981, "Too tight at the chest"),
  )
  expect describe(Fitting { body: Body { chest }, maker: :alder, cut: :top }, :m, :centimeters).text
    == text
}

test "a note names just the places that matter and fit worst" {
  // Each list runs from not given, through right, roomy and loose, to tight, in that same M.
  chests: List<Millimeters?> = [none, 950, 900, 800, 1100]
  waists: List<Millimeters?> = [none, 800, 750, 600, 1100]
  hips: List<Millimeters?> = [none, 1000, 950, 800, 1100]
  openings = ["Add your", "Fits your", "Fits, with room", "Too loose", "Too tight"]

  ranks = [each(0..5), each(0..5), each(0..5)]
  (cut, from, to) = each((Cut.top, 0, 2), (Cut.bottom, 1, 3), (Cut.full, 0, 3))
  body = Body { chest: chests[ranks[0]], waist: waists[ranks[1]], hips: hips[ranks[2]] }
  text = describe(Fitting { body, maker: :alder, cut }, :m, :centimeters).text
  worst = ranks[from..to].max() else panic("every cut has measurements")
  expect text.starts_with(openings[worst])
  for i, place in ["chest", "waist", "hips"] {
    expect text.contains(place) == (from <= i < to and ranks[i] == worst)
  }
}

test "with more room, a note still changes at the very millimeter where the fit does" {
  (room, chest, verdict, text) = each(
    (Room.twelve, 860, Verdict.good, "Fits, with room at the chest"),
    (:twelve, 859, :loose, "Loose by 6.1 cm at the chest"),
    (:twelve, 800, :loose, "Loose by 12 cm at the chest"),
    (:twelve, 799, :poor, "Too loose at the chest"),
    (:eighteen, 859, :loose, "Loose by 6.1 cm at the chest"),
    (:eighteen, 740, :loose, "Loose by 18 cm at the chest"),
    (:eighteen, 739, :poor, "Too loose at the chest"),
    (:eighteen, 981, :poor, "Too tight at the chest"),
  )
  fitting = Fitting {
    body: Body { chest },
    leeway: Leeway { chest: room },
    maker: :alder,
    cut: :top,
  }

  expect describe(fitting, :m, :centimeters) == Note { verdict, text }
}

const twelve_everywhere = Leeway { chest: :twelve, waist: :twelve, hips: :twelve }

test "a loose note gives each amount, in order and in the chosen unit" {
  // That M begins at 92, 76 and 98 cm.
  body = Body { chest: 830, waist: 685, hips: 870 }
  fitting = Fitting { body, leeway: twelve_everywhere, maker: :alder, cut: :full }
  expect describe(fitting, :m, :centimeters).text
    == "Loose by 9 cm at the chest, 7.5 cm at the waist and 11 cm at the hips"
  expect describe(Fitting { ..fitting, cut: :bottom }, :m, :inches).text
    == "Loose by 2.9 in at the waist and 4.3 in at the hips"
}

test "with more room, a note still names just the places that matter and fit worst" {
  // Each list runs from not given, through right, roomy, loose and too loose, to tight.
  chests: List<Millimeters?> = [none, 950, 900, 830, 790, 1100]
  waists: List<Millimeters?> = [none, 800, 750, 680, 600, 1100]
  hips: List<Millimeters?> = [none, 1000, 950, 870, 800, 1100]
  openings = ["Add your", "Fits your", "Fits, with room", "Loose by", "Too loose", "Too tight"]

  ranks = [each(0..6), each(0..6), each(0..6)]
  (cut, from, to) = each((Cut.top, 0, 2), (Cut.bottom, 1, 3), (Cut.full, 0, 3))
  body = Body { chest: chests[ranks[0]], waist: waists[ranks[1]], hips: hips[ranks[2]] }
  fitting = Fitting { body, leeway: twelve_everywhere, maker: :alder, cut }
  text = describe(fitting, :m, :centimeters).text
  worst = ranks[from..to].max() else panic("every cut has measurements")
  expect text.starts_with(openings[worst])
  for i, place in ["chest", "waist", "hips"] {
    expect text.contains(place) == (from <= i < to and ranks[i] == worst)
  }
}

test "the reason for no size names just the places that are beyond their room" {
  // The waist needs Fjellby's 2XL, which begins at 116 cm for both the chest and the hips.
  fitting = Fitting {
    body: Body { chest: 1070, waist: 1020, hips: 1050 },
    maker: :fjellby,
    cut: :full,
  }

  expect why_no_size(fitting, :centimeters)
    == "2XL would be loose by 9 cm at the chest and 11 cm at the hips"
  expect why_no_size(Fitting { ..fitting, leeway: Leeway { chest: :twelve } }, :inches)
    == "2XL would be loose by 4.3 in at the hips"
  expect why_no_size(Fitting { ..fitting, leeway: twelve_everywhere }, :centimeters) is none
}

test "if every size is tight, the reason is where the largest is, even if it's loose elsewhere" {
  (body, text) = each(
    (Body { chest: 600, waist: 1141 }, "3XL is too tight at the waist"),
    (Body { chest: 1301, waist: 1140, hips: 1361 }, "3XL is too tight at the chest and hips"),
  )
  expect why_no_size(Fitting { body, maker: :alder, cut: :full }, :centimeters) == text
}

test "a body below the chart is told about the smallest size, and one that isn't measured nothing" {
  fitting = Fitting { body: Body { chest: 739 }, maker: :alder, cut: :top }
  expect why_no_size(fitting, :centimeters) == "XS would be loose by 6.1 cm at the chest"
  expect why_no_size(Fitting { ..fitting, cut: :bottom }, :centimeters) is none
}
