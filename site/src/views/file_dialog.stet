// The menu of what can be done with the team file, and the dialog for opening one.
import icons { Icon }
import uploads
import widgets/dialog
import widgets/menus
import ../form
import ../merge_words
import ../rules/merging/merge { preview }
import ../rules/merging/offers { Item, compare }
import ../rules/robot { Robot }
import ../rules/sample { sample_robot }
import ../team_file

pub view FileMenu() {
  <menus.Menu class="ghost" aria-label="Team file">
    view label() {
      <Icon name={icons.folder_open}/><span class="wide-only">"Team file"</span>
    }
    <menus.MenuItem on.click={team_file.download()}>"Download"</menus.MenuItem>
    <menus.MenuItem on.click={team_file.begin_opening()}>"Open or merge…"</menus.MenuItem>
    <menus.MenuItem on.click={team_file.start_over(Robot())}>"Start a blank form"</menus.MenuItem>
    <menus.MenuItem on.click={team_file.start_over(sample_robot())}>
      "Load the sample robot"
    </menus.MenuItem>
  </menus.Menu>
}

pub view FileDialog() {
  if team_file.stage is not :closed {
    <dialog.Dialog aria-label="Open a team file" on.close={team_file.close()}>
      match team_file.stage {
        :closed => {}
        :choosing(problem) => <Chooser problem={problem}/>
        :comparing(theirs) => <Offers theirs={theirs}/>
      }
    </dialog.Dialog>
  }
}

view Chooser(problem: Text?) {
  fn open_first(files: [File]) { team_file.open(files.first() else return) }

  <h2>"Open a team file"</h2>
  <p>"If this form has work in it, you'll choose which sections to take from the file."</p>
  <uploads.DropZone class="empty" on.files={open_first(value)}>
    <p>"Drop one file here, or"</p>
    <uploads.FileButton accept=".json" multiple={false} on.files={open_first(value)}>
      "Choose a file"
    </uploads.FileButton>
  </uploads.DropZone>
  if problem is some(message) { <p class="alert danger" role="alert">{message}</p> }
  <footer><button on.click={team_file.close()}>"Cancel"</button></footer>
}

view Offers(theirs: Robot) {
  // Only what's set by hand is kept, since another tab may change what's suggested.
  var set_by_hand = Map<Item, Bool>()
  live found = compare(form.robot, theirs)
  live ticked = @found.ticked(@set_by_hand)
  live taken = preview(form.robot, theirs, @ticked)
  live entries_back = merge_words.entries_back(form.robot, theirs, @taken)

  <h2 tabindex="-1" autofocus>"Take from this file"</h2>
  if merge_words.introduction(@found) is some(line) { <p>{line}</p> }
  <div class="offers">
    for offer in @found.offers key offer.item {
      <label>
        <input
          type="checkbox"
          aria-label={offer.title}
          checked={@ticked.has(offer.item)}
          on.change={@set_by_hand[offer.item] = checked}
        />
        <span>
          <b>{offer.title}</b>
          if offer.item is :removal(_) { <span class="status danger">"Removal"</span> }
          <small>{merge_words.note(offer)}</small>
          lines = merge_words.consequences(form.robot, theirs, offer.item, @ticked, @taken)
          for i, line in lines key i { <small>{line}</small> }
        </span>
      </label>
    }
  </div>
  if not @entries_back.is_empty() {
    <div class="alert warning" role="status">
      <p>{merge_words.why_entries_come_back}</p>
      for i, line in @entries_back key i { <p>{line}</p> }
    </div>
  }
  if merge_words.later_matches(@found) is some(line) { <p class="muted">{line}</p> }
  if merge_words.new_removals(@found) is some(line) { <p class="muted">{line}</p> }
  <footer>
    <button class="ghost" on.click={team_file.replace_with(theirs)}>
      "Replace the whole form"
    </button>
    <button on.click={team_file.close()}>"Cancel"</button>
    <button
      class="primary"
      disabled={not @found.can_merge(@ticked)}
      on.click={team_file.take_items(theirs, @ticked)}
    >
      "Merge"
    </button>
  </footer>
}
