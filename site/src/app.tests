import json
import test_tabs { TabStorageArea, css, open_tab, role }
import ./helpers {
  column, count_typed_fields, enter, go_to, limit_fields, older_form, open_file, open_section,
  open_with, robot_with_eight, set_weight, stamp, tally, typed_fields_of_base, unpaired_form,
  unsigned, weight_in_packet,
}
import ./rules/robot { Robot }
import ./rules/rulebook { Rulebook }
import ./rules/sample { sample_robot }
import ./rules/section { Pairing }

with test_tabs

test "the README's example works as shown" {
  set_time_limit(2m)
  tab = open_tab("/")
  expect tally(tab) == "27 legal setups out of 64"
  expect tab.texts(css(".failure:last-child :is(h3, li)"))
    == ["Shooter + Climber + Claw arm", "Weight: 52,655 g is 655 g over the limit of 52,000 g."]

  set_weight(tab, "Air supply", "1725")
  tab.click("Sign")
  expect tally(tab) == "28 legal setups out of 64"

  expect stamp(tab) == "Draft" and unsigned(tab) == ["Camera mast"]
  tab.click("Camera mast")
  tab.click("Sign")
  expect stamp(tab) == "Team signed" and weight_in_packet(tab, "BCD") == "52,000"
  expect tab.is_enabled("Print or save as PDF")
}

test "a saved form that can't be read is reported" {
  tab = open_tab("/")
  expect tab.count(role(:alert)) == 0
  tab.store(each(TabStorageArea.unsent, TabStorageArea.local), "robot", "not a form")
  tab.reload()
  expect tab.has_text(role(:alert), "couldn't be read")
  expect tab.texts(css("h1")) == ["27 legal setups out of 64"]
  tab.click("Start your own")
  expect tab.count(role(:alert)) == 0
}

test "a saved form that can't be read can be downloaded" {
  tab = open_tab("/")
  tab.store(:unsent, "robot", older_form[..200])
  tab.reload()
  tab.click("Download what was saved")
  expect tab.downloads().map(it => it.text()) == [older_form[..200]]
}

test "the download is the very text that couldn't be read, wherever that was saved" {
  set_time_limit(2m)
  damaged = each(Text(""), "“Öl”\n", older_form.replace("2700", "27.5"))
  (unsent, local) = each<(Text?, Text?)>(
    (damaged, none),
    (damaged, older_form),
    (damaged, "other damage"),
    (none, damaged),
  )

  tab = open_tab("/")
  tab.store(:unsent, "robot", unsent)
  tab.store(:local, "robot", local)
  tab.reload()
  tab.click("Download what was saved")
  expect tab.downloads().map(it => it.text()) == [damaged]
  expect (tab.stored(:unsent, "robot"), tab.stored(:local, "robot")) == (unsent, local)
}

// A test can't kill its browser, but :unsent is the one area that Stet puts back after that.
test "a change is saved where a crash can't take it" {
  tab = open_section("claw")
  enter(tab, "Weight", "9000")
  saved = json.decode_strict<Robot>(tab.stored(:unsent, "robot") else "")
  expect saved.section("claw")?.facts.grams == 9000
}

test "a form that an earlier build saved is still there, and takes new changes" {
  var robot = sample_robot()
  robot.team.name = "Owls"
  tab = open_tab("/?screen=sections")
  tab.store(:local, "robot", json.encode(robot))
  tab.reload()
  enter(tab, "Robot name", "Hoot")
  tab.reload()
  expect tab.value("Team name") == "Owls" and tab.value("Robot name") == "Hoot"
}

test "an older form opens with the same legal setups, whether it's saved or in a file" {
  tab = open_tab("/?screen=packet")
  if each(true, false) {
    tab.store(:unsent, "robot", older_form)
    tab.reload()
  } else {
    open_file(tab, older_form)
  }

  expect column(tab, "setups", 1).join(" ")
    == "Base A B C D E F AB AE AF BC BD BE BF CD CE CF DE DF ABE ABF BCD BCE BCF BDE BDF CDE CDF"
}

test "a form from before pairing rules keeps its legal setups, its signatures and its stamp" {
  tab = open_tab("/?screen=packet")
  if each(true, false) {
    tab.store(:unsent, "robot", unpaired_form)
    tab.reload()
  } else {
    open_file(tab, unpaired_form)
  }

  expect column(tab, "setups", 1).join(" ")
    == "Base A B C D F AB AF BC BD BF CD CF DF ABF BCF BDF CDF"
  expect tab.texts(css("#pieces tbody td:last-child"))
    == ["Maya", "Diego", "Priya", "Sam", "Diego", "Noor", "Sam"]
  expect stamp(tab) == "Team signed"
}

test "the keys undo and redo" {
  tab = open_section("claw")
  tab.click("Left mount")
  tab.press("ctrl+z")
  expect not tab.is_checked("Left mount")
  tab.press("ctrl+shift+z")
  expect tab.is_checked("Left mount")
}

test "Undo goes back 200 steps, and no further" {
  set_time_limit(5m)
  tab = open_section("mast")
  tab.click("Sign")
  go_to(tab, "Hopper")
  for grams in 1..=201 { enter(tab, "Weight", "{grams}") }
  for _ in 0..200 { tab.click("Undo") }
  expect tab.value("Weight") == "1" and tab.is_disabled("Undo")
}

type Exit = link | back | forward | reload | close

// The link to each screen that has fields to type in, and those fields.
fn typed_fields() -> List<(Text, List<Text>)> {
  [
    (css("nav .title", text: "Drive base"), typed_fields_of_base()),
    (css("nav .title", text: "Who does what"), ["Team number", "Team name", "Robot name"]),
    ("Rulebook", limit_fields() + ["Student"]),
  ]
}

test "an entry in any field is kept, however the student leaves it" {
  set_time_limit(5m)
  exit = each(Exit.link, Exit.back, Exit.forward, Exit.reload, Exit.close)
  for (link, fields) in typed_fields() {
    // This puts another screen on each side of this one in the tab's history.
    var tab = open_section("claw")
    tab.click(link)
    address = tab.address()
    tab.click("Setups")
    tab.back()
    expect fields.size == count_typed_fields(tab)

    for field in fields {
      tab.type(field, "21")
      match exit {
        :link => {
          tab.click("Setups")
          tab.back()
        }
        :back => {
          tab.back()
          tab.forward()
        }
        :forward => {
          tab.forward()
          tab.back()
        }
        :reload => tab.reload()
        :close => {
          tab.close()
          tab = open_tab(address)
        }
      }

      expect (field, tab.value(field)) == (field, "21")
    }

    tab.close()
  }
}

// Eight attachments with long names, which all fit on the robot at once.
fn fullest_robot() -> Robot {
  var robot = robot_with_eight(i => "Extraordinarily_long_name_of_attachment_{i}", i => 1 << i)
  robot.set_rulebook(Rulebook { attachments: 8 }, Clock.now())
  robot
}

test "the packet lists all 256 setups of eight attachments, if they all pass" {
  tab = open_with(fullest_robot())
  expect tab.texts(css("h1")) == ["256 legal setups out of 256"]
  expect tab.is_visible("Nothing fails. Every combination passes every check.")
  tab.click("Packet")
  weights = column(tab, "setups", 3)
  expect weights.sorted() == List.filled_by(256, extra => (31_450 + extra).with_commas())
}

// Each goes only with one of the others or a missing one. H is never with any, so it's shut out.
fn most_ruled_robot() -> Robot {
  var robot = fullest_robot()
  robot.set_rulebook(Rulebook { attachments: 6 }, Clock.now())
  for own in robot.attachments() {
    others = robot.attachments().map(it => it.id).filter(id => id != own.id) + [Text("lost")]
    pairing = Pairing {
      only_with: others,
      quorum: :one_of,
      never_with: if own.id == "h" { others } else { [] },
    }

    robot.revise(own.id, Clock.now(), it => it.pairing = copy pairing)
  }

  robot
}

test "every screen fits a phone" {
  set_time_limit(120s)
  tab = open_with(each(fullest_robot(), most_ruled_robot()))
  tab.resize(360, 740)
  for screen in ["setups", "sections", "sections&id=base", "sections&id=h", "rulebook", "packet"] {
    tab.visit("/?screen={screen}")
    expect not tab.overflows_horizontally(css("html"))
  }
}

test "a new screen starts at its top, and a phone scrolls to the setup that's picked" {
  tab = open_tab("/")
  tab.resize(390, 740)
  tab.click("ABCDEF: Has a smaller failure in it")
  expect 0.0 <= tab.bounding_box(css("#bench")).y < 200.0
  tab.click("Rulebook")
  expect tab.bounding_box(css("h1")).y > 0.0
}

test "nothing that a person does at random breaks the page" {
  set_time_limit(120s)
  for address in [
    "/", "/?screen=sections&id=base", "/?screen=sections&id=claw", "/?screen=rulebook",
  ] {
    open_tab(address).run_random_steps(40)
  }
}
