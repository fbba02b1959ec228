import test_tabs { css }
import ../plan/plan { Plan, Rates }
import ../plan/sketches { box, disc, three_mower_lawn, two_mower_lawn }
import ../visits { enter, open_with, point_at, saved_plan, text_of }

with test_tabs

test "the labor follows the mowers" {
  var plan = two_mower_lawn()
  plan.add(:bank, box(40, 35, 60, 40))
  tab = open_with(plan)
  tab.click("Mowers")
  for (field, entry, total) in [
    ("slope", "20", "41 min"), ("speed", "2.5", "1 h 21 min"), ("width", "30", "2 h 43 min"),
    ("width", "0", "2 h 43 min"),
  ] {
    enter(tab, css(".mower-0 [name={field}]"), entry)
    expect text_of(tab, "#total") == total
  }

  tab.click("Remove Rider")
  tab.click("Remove Push")
  expect text_of(tab, "#by-hand") == "18 h 40 min"
  for _ in 0..6 { tab.click("Add a mower") }
  expect tab.is_disabled("Add a mower") and text_of(tab, "#total") == "57 min"
}

test "the page says when a mower can't start" {
  var plan = two_mower_lawn()
  plan.add(:post, disc(12, 30, 3))
  expect text_of(open_with(plan), ".alert").starts_with("There's no room to unload Rider. ")
  plan.add(:post, disc(10, 30, 3))
  expect text_of(open_with(plan), ".alert").starts_with("There's no room to unload Rider or Push. ")
  expect text_of(open_with(plan.without([2])), ".alert").starts_with("The mowers have nowhere")
}

test "each rate is saved, and the site can't shrink past its lawn" {
  tab = open_with(two_mower_lawn())
  tab.click("Settings")
  enter(tab, "Cuts a season", "33")
  for at in 1..=7 {
    enter(tab, css(".rates label:nth-child({at}) input"), "{49 + at}")
  }

  expect saved_plan(tab).rates == Rates {
    visits: 33,
    efficiency: 50,
    hand_square_feet_a_minute: 51,
    trimmed_feet_a_minute: 52,
    edged_feet_a_minute: 53,
    seconds_a_stop: 54,
    seconds_a_scrap: 55,
    bed_care_minutes: 56,
  }

  expect text_of(tab, "#total") == "1 h 12 min"
  enter(tab, "Across (ft)", "90")
  enter(tab, "Across (ft)", "89")
  expect saved_plan(tab).width == 90 and tab.value("Across (ft)") == "90"
}

test "the site's name and depth are saved, and it can't shrink past its lawn that way either" {
  tab = open_with(two_mower_lawn())
  tab.click("Settings")
  for name in [" North lot ", " "] { enter(tab, "Site name", name) }
  for depth in ["50", "49"] { enter(tab, "Down (ft)", depth) }
  expect tab.is_visible("That would leave something off the site. Move it first.")
  expect saved_plan(tab) == Plan { ..two_mower_lawn(), name: "North lot", depth: 50 }
}

test "a change to the second mower leaves the first alone, and can give it the lawn" {
  var plan = two_mower_lawn()
  tab = open_with(plan)
  tab.click("Mowers")
  enter(tab, "Name of Push", "Gang")
  enter(tab, css(".mower-1 [name=width]"), "120")
  plan.mowers[1].name = "Gang"
  plan.mowers[1].width = 120
  expect saved_plan(tab) == plan
  expect tab.attribute(css(".mower-1 .share"), "d") == "M360 120H1080V600H360Z"
  expect tab.attribute(css(".mower-0 .share"), "d") == ""
  tab.click("Remove Gang")
  expect saved_plan(tab).mowers == plan.mowers[..1]
}

test "a mower's field refuses what it can't take, and says what to enter" {
  (field, entries, wanted) = each(
    ("width", ["11", "193", "60.5", "wide", ""], "a width in whole inches, from 12 to 192"),
    (
      "speed",
      ["0.4", "20.1", "5.25", "fast", ""],
      "a speed from 0.5 to 20 mph, to a tenth at most",
    ),
    ("slope", ["-1", "61", "7.5", "steep", ""], "a slope limit in whole degrees, from 0 to 60"),
  )
  for entry in entries {
    tab = open_with(two_mower_lawn())
    tab.click("Mowers")
    input = css(".mower-0 [name={field}]")
    before = tab.value(input)
    enter(tab, input, entry)
    expect tab.is_visible("Rider: Enter {wanted}.")
    expect tab.value(input) == before and tab.is_disabled("Undo")
  }
}

test "a mower's field takes each end of its range, and a decimal comma" {
  tab = open_with(two_mower_lawn())
  tab.click("Mowers")
  for (field, entry) in [("width", " 192 "), ("speed", "0,5"), ("slope", "0")] {
    enter(tab, css(".mower-0 [name={field}]"), entry)
  }

  for (field, entry) in [("width", "12"), ("speed", "20"), ("slope", "60")] {
    enter(tab, css(".mower-1 [name={field}]"), entry)
  }

  expect saved_plan(tab).mowers.map(it => "{it.width} {it.speed} {it.slope_limit}")
    == ["192 0.5 0", "12 20.0 60"]
}

test "a side of the site that can't be read or met is refused, with what to enter" {
  tab = open_with(two_mower_lawn())
  tab.click("Settings")
  enter(tab, "Down (ft)", each("deep", "19", "1001", "70.5"))
  expect tab.is_visible("Down: Enter whole feet, from 20 to 1,000.") and tab.is_disabled("Undo")
  enter(tab, "Down (ft)", "1,000")
  expect saved_plan(tab).depth == 1000
}

test "each rate refuses what it can't take, with the numbers that it can, and takes both of those" {
  set_time_limit(120s)
  (field, least, most, entry) = each(
    ("Cuts a season", 1, 365, "0"),
    ("Mowing time spent on new grass (%)", 10, 100, "5"),
    ("Cutting by hand (sq ft a minute)", 1, 1000, "fast"),
    ("Trimming round things (ft a minute)", 1, 1000, "7.5"),
    ("Edging beds (ft a minute)", 1, 1000, "1,0"),
    ("A stop with the trimmer (seconds)", 0, 1000, ""),
    ("A trip to a scrap (seconds)", 0, 1000, " "),
    ("Care of 100 sq ft of bed (min a season)", 0, 1000, "99999999999999999999"),
  )
  tab = open_with(two_mower_lawn())
  tab.click("Settings")
  before = tab.value(field)
  enter(tab, field, each("{entry}", "{least - 1}", "{most + 1}"))
  expect tab.is_visible("{field}: Enter a whole number from {least} to {most.with_commas()}.")
  expect tab.value(field) == before and tab.is_disabled("Undo")
  for end in [least, most] {
    enter(tab, field, end.with_commas())
    expect tab.value(field) == "{end}"
  }
}

test "a mower's width takes no unit, and a side of the site takes any that makes whole feet" {
  tab = open_with(three_mower_lawn())
  tab.click("Mowers")
  enter(tab, css(".mower-0 [name=width]"), each("5 ft", "60 in"))
  expect tab.is_visible("Zero-turn: Enter a width in whole inches, from 12 to 192.")
  enter(tab, css(".mower-0 [name=width]"), "60")
  expect text_of(tab, "#total") == "34 min"
  tab.click("Settings")
  enter(tab, "Across (ft)", "1,440 in")
  expect tab.value("Across (ft)") == "120"
  enter(tab, "Across (ft)", "120 ft 6 in")
  expect tab.is_visible("Across: Enter whole feet, from 20 to 1,000.")
}

test "with no mowers, the page says that all the grass is cut by hand" {
  tab = open_with(three_mower_lawn())
  tab.click("Mowers")
  for name in ["Zero-turn", "Walk-behind", "Push mower"] { tab.click("Remove {name}") }
  expect tab.is_visible("With no mowers, all the grass is cut by hand.")
  point_at(tab, 60.0, 30.0)
  expect text_of(tab, "#readout li") == "Hand trimming"
  expect text_of(tab, "#total, #by-hand") == "19 h 08 min | 18 h 40 min"
}
