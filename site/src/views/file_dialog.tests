// One student at the Team file menu and its dialog, with a file that's ready to hand. A test that
// follows two or more students as they pass files belongs in team_file.tests.
import format { Flat }
import json
import test_tabs { css, open_tab, role, wait }
import ../helpers {
  column, downloaded, enter, offered, open_file, open_section, open_with, pick, smallest_failures,
}
import ../rules/merging/offers { offers }
import ../rules/rulebook { Rulebook }
import ../rules/section { Facts, Section }
import ../rules/signoff { Signoff }

with test_tabs

// The file of a teammate who has lightened the shooter and moved the camera to a free port.
fn teammates_file() -> Text {
  tab = open_tab("/?screen=sections&id=shooter", browser: "teammate")
  enter(tab, "Weight", "3000")
  tab.click(css("nav .title", text: "Camera mast"))
  tab.type("Port 1", "13")
  downloaded(tab)
}

test "work from two computers is merged, and one Undo takes it back" {
  tab = open_section("intake")
  enter(tab, "Front reach", "250")
  open_file(tab, teammates_file())
  expect ["Roller intake", "Shooter", "Camera mast"].map(it => tab.is_checked(role(:checkbox, it)))
    == [false, true, true]
  tab.click(role(:checkbox, "Camera mast"))
  tab.click("Merge")
  expect smallest_failures(tab) == "AD EF"
  tab.click("Undo")
  expect smallest_failures(tab) == "AD EF ABC BCD"
}

test "a file replaces the untouched sample at once, and a used form only when asked" {
  file = teammates_file()
  tab = open_section("shooter")
  open_file(tab, file)
  expect tab.value("Weight") == "3000"

  enter(tab, "Weight", "4000")
  open_file(tab, file)
  tab.click("Cancel")
  expect tab.value("Weight") == "4000"
  open_file(tab, file)
  tab.click("Replace the whole form")
  expect tab.value("Weight") == "3000"

  open_file(tab, file)
  expect tab.is_visible("This form already has everything that's in the file.")
  expect tab.is_disabled("Merge")
}

test "a file that's damaged changes nothing" {
  tab = open_tab("/")
  good = json.encode(sample_robot())
  for bad in [
    "",
    "\{}",
    good[..200],
    good.replace("8640", "86.4"),
    good.replace(`"b"`, `"a"`),
    good.replace(`"reach"`, `"raech"`),
  ] {
    open_file(tab, bad)
    expect tab.has_text(css("dialog [role=alert]"), "isn't a team file")
    tab.click("Cancel")
    expect tab.is_disabled("Undo")
  }
}

test "a download is named for the robot, and a file may have a million bytes and no more" {
  set_time_limit(2m)
  tab = open_section("mast")
  tab.click("Sign")
  file = downloaded(tab)
  tab.click("Sections")
  enter(tab, "Robot name", "")
  _ = downloaded(tab)
  expect tab.downloads().map(it => it.name)
    == ["Magpie inspection form.json", "robot inspection form.json"]

  largest = file + " ".repeat(1_000_000 - file.size)
  open_file(tab, largest)
  expect offered(tab) == ["Team details"]
  tab.click("Cancel")
  open_file(tab, largest + " ")
  expect tab.has_text(
    css("dialog [role=alert]"),
    "isn't a team file from this page, or it's damaged.",
  )
}

test "starting over asks first, unless the form is untouched" {
  tab = open_tab("/")
  tab.click("Start your own")
  expect tab.has_text(css("hgroup p"), "0 of 1 section signed.")
  enter(tab, "Team name", "Owls")
  pick(tab, "Load the sample robot")
  tab.click("Cancel")
  expect tab.value("Team name") == "Owls"
  pick(tab, "Load the sample robot")
  tab.click("Replace")
  expect tab.value("Team name") == "Torque Wrens"
}

test "a merge says which attachment there was no room for" {
  var mine = sample_robot(), theirs = sample_robot()
  mine.add(Section { id: "ramp", role: :attachment(:g) })
  mine.add(Section { id: "flag", role: :attachment(:h) })
  theirs.add(Section {
    id: "horn",
    role: :attachment(:g),
    facts: Facts { name: "Horn" },
    signoff: Flat(Signoff { changed_at: Clock.now() }),
  })

  tab = open_with(mine)
  open_file(tab, json.encode(theirs))
  expect tab.has_text(css(".offers"), "All eight letters are taken, so it will be left out.")
  tab.click("Merge")
  expect tab.has_text(css(".toast"), "so it left out Horn.")
}

test "a merge keeps what another tab saved while its dialog was open" {
  set_time_limit(2m)
  (tab, other) = (open_section("intake"), open_section("hopper"))
  enter(tab, "Weight", "4000")
  open_file(tab, teammates_file())
  enter(other, "Weight", "2000")
  tab.click("Merge")
  tab.click("Packet")
  expect column(tab, "pieces", 2)[1..6] == ["4,000 g", "3,000 g", "6,210 g", "3,975 g", "2,000 g"]
}

test "a merge doesn't overwrite a newer weight that another tab saved while its dialog was open" {
  set_time_limit(2m)
  (tab, other) = (open_section("intake"), open_section("shooter"))
  enter(tab, "Weight", "4000")
  open_file(tab, teammates_file())
  wait(1m)
  enter(other, "Weight", "9000")
  tab.click("Merge")
  expect other.value("Weight") == "9000"
}

test "the ticks follow the form as another tab changes it, but for those set by hand" {
  var theirs = sample_robot()
  theirs.set_rulebook(Rulebook { motors: 6 }, Clock.now())
  for id in ["intake", "shooter", "claw"] { theirs.assign(id, "Zed", Clock.now()) }
  theirs.add(Section {
    id: "ramp",
    role: :attachment(:g),
    signoff: Flat(Signoff { changed_at: Clock.now() }),
  })

  // The other tab takes the form from any one of these to any other.
  var blank = Robot(), older = sample_robot(), newer = sample_robot()
  older.team.name = "Owls"
  newer.set_rulebook(Rulebook { weight: 1 }, Clock.now())
  for id in ["base", "intake", "claw"] { newer.assign(id, "Ada", Clock.now() + 1m) }
  newer.add(Section {
    id: "ramp",
    role: :attachment(:g),
    signoff: Flat(Signoff { owner: "Ada", changed_at: Clock.now() + 1m }),
  })

  blank.assign("base", "Ada", Clock.now())
  (before, after) = (each(blank, older, newer), each(blank, older, newer))

  tab = open_with(before)
  open_file(tab, json.encode(theirs))
  claw = role(:checkbox, "Claw arm")
  tab.click(claw)
  wants_claw = tab.is_checked(claw)
  tab.store(:unsent, "robot", json.encode(after))
  for offer in offers(after, theirs) {
    is_wanted = if offer.item == :section("claw") { wants_claw } else { offer.is_suggested }
    expect (offer.title, tab.is_checked(role(:checkbox, offer.title))) == (offer.title, is_wanted)
  }
}
