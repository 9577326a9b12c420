import json
import test_tabs { BrowserTab, css, open_tab, role }
import ../helpers {
  column, enter, go_to, older_form, open_with, rules_shown, sign, smallest_failures, stamp, tally,
  tick, tick_and_sign,
}
import ../rules/merging/merge { merge }
import ../rules/robot { Robot, base_id }
import ../rules/sample { sample_robot }

with test_tabs

fn row(tab: BrowserTab, table: Str, number: Int) -> Text {
  tab.texts(css("#{table} tbody tr:nth-child({number}) td")).join(" | ")
}

test "the packet lists just the legal setups, with their figures" {
  tab = open_tab("/?screen=packet")
  expect column(tab, "setups", 1).join(" ")
    == "Base A B C D E F AB AE AF BC BD BE BF CD CE CF DE DF ABE ABF BCE BCF BDE BDF CDE CDF"
  expect row(tab, "setups", 1) == "Base | The base alone | 31,450 | 760 | 700 | 240 | 4 | 170"
  expect row(tab, "setups", 26)
    == "CDE | Climber + Claw arm + Hopper | 46,745 | 1,190 | 830 | 1,290 | 8 | 280"
  expect tab.texts(css(".forbidden .tags")).map(it => it.replace(" ", ""))
    == ["AC", "AD", "EF", "BCD"]
}

test "the packet describes the pieces, the limits and the wiring" {
  tab = open_tab("/?screen=packet")
  expect row(tab, "pieces", 1) == "Drive base | 31,450 g | 760 × 700, 240 high | — | — | Maya"
  expect row(tab, "pieces", 4)
    == "C · Climber | 6,210 g | 1,290 high, 190 rear | Rear, Rear right | Air supply | Sam"
  expect row(tab, "pieces", 7) == "F · Camera mast | 890 g | 1,150 high | Right | — | Not signed"
  expect row(tab, "pieces", 8) == "Air supply | 2,380 g | 360 high | — | For C, D | Sam"
  expect row(tab, "limits", 1) == "Weight | 52,000 g | BCE | 51,410 g | 590 g | "
  expect tab.has_text(css(".paper"), "is 50 A on 10 AWG, 40 A on 12 AWG, 30 A on 14 AWG, 25 A on")
  expect column(tab, "circuits", 2).join(" ") == "1 2 3 4 5 5 6 7 8 9 10 12 12 16 20"
  expect row(tab, "circuits", 13) == "Camera | 12 | F · Camera mast | Other | 22 AWG | 5 A"
}

test "each limit has the legal setup that comes closest to it, and the smallest of any that tie" {
  tab = open_tab("/?screen=packet")
  expect List.filled_by(8, i => row(tab, "limits", i + 1)) == [
    "Weight | 52,000 g | BCE | 51,410 g | 590 g | ",
    "Length | 1,200 mm | CD | 1,190 mm | 10 mm | ",
    "Width | 1,000 mm | E | 830 mm | 170 mm | ",
    "Height | 1,350 mm | C | 1,290 mm | 60 mm | ",
    "Reach | 300 mm | A | 280 mm | 20 mm | ",
    "Motors | 12 | ABE | 10 | 2 | ",
    "Breaker total | 450 A | ABE | 350 A | 100 A | ",
    "Attachments | 4 | ABE | 3 | 1 | ",
  ]
}

test "each of the packet's columns has its own heading" {
  tab = open_tab("/?screen=packet")
  expect ["setups", "limits", "pieces", "circuits"].map(
    it => tab.texts(css("#{it} th")).join(" | ")
  )
    == [
      "Setup | Attachments | Weight, g | Length, mm | Width, mm | Height, mm | Motors | Breakers, A",
      "Check | Limit | Setup to measure | Declared | To spare | Inspector's reading",
      "Piece | Weight | Size and reach, mm | Mounts | Shared | Signed by",
      "Device | Port | Piece | Kind | Wire | Breaker",
    ]
}

test "the packet is a draft until the last section is signed" {
  tab = open_tab("/?screen=packet")
  expect tab.texts(css(".stamp")) == ["Draft"]
  tab.click("Camera mast")
  tab.click("Sign")
  expect stamp(tab) == "Team signed"
}

test "one unsigned section of any kind keeps the packet a draft" {
  for (id, title) in [(base_id, "Drive base"), ("claw", "Claw arm"), ("air", "Air supply")] {
    var robot = sample_robot()
    robot.set_signed("mast", true, Clock.now())
    robot.set_signed(id, false, Clock.now())
    tab = open_with(robot)
    expect stamp(tab) == "Draft" and tab.texts(css(".toolbar a")) == [title]
    tab.close()
  }
}

test "a signed attachment that was merged without its shared part keeps the packet a draft" {
  var robot = Robot()
  _ = merge(
    edit robot,
    sample_robot(),
    [:section(base_id), :section("claw"), :rulebook],
    Clock.now(),
  )
  tab = open_with(robot)
  expect stamp(tab) == "Draft"
  expect column(tab, "pieces", 6).join(" ") == "Maya Not signed"
  expect tab.texts(css(".forbidden .problems li"))
    == ["Unfinished: Claw arm needs a shared part that isn't in this form."]

  // It can't be signed until the student says that it does without that part.
  tab.click(css(".toolbar a"))
  expect tab.is_disabled("Sign")
  tab.click("A part that isn't in this form")
  tab.click("Sign")
  expect stamp(tab) == "Team signed"
  expect column(tab, "pieces", 6).join(" ") == "Maya Diego"
}

test "a blank form's packet lists no setup" {
  tab = open_with(Robot())
  tab.click("Packet")
  expect tab.has_text(css("#setups"), "No setup is legal yet.")
  expect row(tab, "limits", 1) == "Weight | 52,000 g | — | — | — | "
}

test "a blank or an older form's rulebook is unsigned, and the packet names whoever signs it" {
  tab = open_tab("/?screen=packet")
  expect tab.has_text(css(".paper"), "The rulebook is signed by Maya.")
  tab.store(:unsent, "robot", json.encode(Robot()))
  expect tab.texts(css(".toolbar a")) == ["Base", "Rulebook"]
  tab.store(:unsent, "robot", older_form)
  expect tab.texts(css(".stamp")) == ["Draft"] and tab.texts(css(".toolbar a")) == ["Rulebook"]
  expect tab.has_text(css(".paper"), "The rulebook is not signed.")

  tab.click(css(".toolbar a"))
  expect tab.is_disabled("Sign")
  enter(tab, "Student", "Zed")
  tab.click("Sign")
  expect stamp(tab) == "Team signed"
  expect tab.has_text(css(".paper"), "The rulebook is signed by Zed.")
}

test "the packet prints each pairing rule, and lists and measures only what they permit" {
  set_time_limit(2m)
  tab = open_tab("/?screen=packet")
  expect not tab.is_visible("Pairing rules")
  tick_and_sign(tab, "Hopper", ["Only with Shooter"])
  tab.click("Packet")
  expect rules_shown(tab) == ["Hopper (E) goes only with Shooter (B)."]
  expect column(tab, "setups", 1).join(" ")
    == "Base A B C D F AB AF BC BD BE BF CD CF DF ABE ABF BCE BCF BDE BDF CDF"
  expect row(tab, "limits", 3) == "Width | 1,000 mm | BE | 830 mm | 170 mm | "

  tick(tab, "Shooter", ["Only with Roller intake", "Only with Claw arm"])
  tab.type("How many of those it needs", "one_of")
  expect tally(tab) == "16 legal setups out of 40 permitted"
  expect smallest_failures(tab) == "AC AD BCD ABEF BDEF"
  tab.click("Packet")
  expect row(tab, "limits", 1) == "Weight | 52,000 g | BDE | 49,175 g | 2,825 g | "
  expect rules_shown(tab) == [
    "Shooter (B) goes only with at least one of Roller intake (A) and Claw arm (D).",
    "Hopper (E) goes only with Shooter (B).",
  ]

  // B and E are then in no legal setup, which doesn't make a draft.
  go_to(tab, "Shooter")
  tab.type("How many of those it needs", "all_of")
  for title in ["Shooter", "Camera mast"] { sign(tab, title) }
  expect tally(tab) == "10 legal setups out of 24 permitted" and smallest_failures(tab) == "AC AD"
  expect stamp(tab) == "Team signed" and tab.count(role(:alert)) == 0
  expect column(tab, "setups", 1).join(" ") == "Base A C D F AF CD CF DF CDF"
}

test "an attachment that's in no permitted setup is named, and keeps the packet a draft" {
  set_time_limit(2m)
  tab = open_tab("/")
  sign(tab, "Camera mast")
  tick_and_sign(tab, "Hopper", ["Only with Shooter"])
  tick_and_sign(tab, "Shooter", ["Never with Hopper"])
  expect tab.count(role(:alert)) == 0
  warning = "Hopper (E) is in no permitted setup."
  expect tally(tab) == "18 legal setups out of 32 permitted" and tab.has_text(role(:alert), warning)
  expect stamp(tab) == "Draft" and tab.has_text(role(:alert), warning)
  expect tab.has_text(css(".paper"), warning)
  tab.click("See the pairing rules")
  expect tab.value("Name") == "Hopper" and tab.has_text(role(:alert), warning)

  tab.click("Always fitted")
  everyone = "Roller intake (A), Shooter (B), Climber (C), Claw arm (D), Hopper (E), and Camera mast (F) are in no permitted setup."
  expect tally(tab) == "0 legal setups out of 0 permitted" and tab.has_text(role(:alert), everyone)
  expect tab.count(css(".failure, .alert.success")) == 0
  expect stamp(tab) == "Draft" and tab.has_text(role(:alert), everyone)
  expect tab.has_text(css("#setups"), "No setup is legal yet.")
    and tab.count(css(".forbidden")) == 0
  tab.click("Rulebook")
  expect tab.count(css(".plot circle")) == 0 and tab.texts(css(".effect"))[0] == "0 setups over."
  go_to(tab, "Air supply")
  expect tab.is_visible("The pairing rules permit no setup that has it.")
}
