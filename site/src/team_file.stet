// The file that students pass between their computers, and the other ways to replace the form.
import browser
import json
import router
import widgets/dialog
import widgets/toasts
import ./form
import ./merge_words
import ./rules/merging/merge { merge }
import ./rules/merging/offers { Item }
import ./rules/robot { Robot }
import ./rules/sample { sample_robot }

// A form is some ten kilobytes, so this only turns away a file that was picked by mistake.
const largest_file = 1_000_000

pub type Stage = closed | choosing(problem: Text?) | comparing(theirs: Robot)

pub var stage = Stage.closed

pub live is_sample = form.robot == sample_robot()

// Nothing is lost by replacing a form that nobody has written in.
live is_untouched = @is_sample or form.robot == Robot()

pub fn download() {
  name = form.robot.team.robot_name
  stem = if name.is_blank() { "robot" } else { name.trim() }
  Files.download(File([json.pretty(json.encode(form.robot))], "{stem} inspection form.json"))
  form.count_download()
}

pub fn download_unreadable() {
  text = form.unreadable_text() else return
  Files.download(File([text], "unreadable inspection form.json"))
}

pub fn begin_opening() { @stage = :choosing(none) }

pub fn close() {
  open.stop()
  @stage = :closed
}

pub action open(file: File) {
  restart if running

  text = if Files.size(file) <= largest_file { await Files.read_text(file) } else { none }
  theirs = json.decode_strict<Robot>(text else "") catch _ {
    @stage = :choosing("“{Files.name(file)}” isn't a team file from this page, or it's damaged.")
    return
  }

  if @is_untouched { replace_with(theirs) } else { @stage = :comparing(theirs) }
}

pub fn replace_with(theirs: Robot) {
  form.replace_with(theirs)
  @stage = :closed
  toasts.show("Opened the team file.", kind: :success)
}

pub fn take_items(theirs: Robot, ticked: [Item]) {
  left_out = form.change((it, now) => merge(edit it, theirs, ticked, now))
  @stage = :closed
  notice = merge_words.merged(ticked, left_out)
  if left_out.is_empty() {
    toasts.show(notice, kind: :success)
  } else {
    toasts.show(notice, kind: :warning, duration: 0s)
  }
}

pub action start_over(fresh: Robot) {
  skip if running

  if not @is_untouched {
    detail = "Download the team file first if you want to keep what's here."
    if not await dialog.confirm(
      "Replace this form?",
      detail,
      accept: "Replace",
      is_destructive: true,
    ) {
      return
    }
  }

  form.replace_with(fresh)
  router.push("/?screen=sections")
}
