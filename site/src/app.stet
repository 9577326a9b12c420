// An inspection form for a robot whose attachments are swapped between matches.
import icons { Icon }
import widgets/dialog
import widgets/shortcuts
import widgets/toasts
import widgets/tooltips
import ./form
import ./team_file
import ./views/entries { finish_entries_on_leaving }
import ./views/file_dialog { FileDialog, FileMenu }
import ./views/packet_screen { PacketScreen }
import ./views/rulebook_screen { RulebookScreen }
import ./views/sections_screen { SectionsScreen }
import ./views/setups_screen { SetupsScreen }
import ./views/sign_press { KeptRoom }

table Screen | label: Str {
  setups     | "Setups"
  sections   | "Sections"
  rulebook   | "Rulebook"
  packet     | "Packet"
}

type Step = back | forward

const commands = [
  shortcuts.Command { id: Step.back, label: "Undo", keys: "mod+z" },
  shortcuts.Command { id: Step.forward, label: "Redo", keys: "mod+shift+z" },
]

fn take_step(step: Step) {
  match step {
    :back => form.step_back()
    :forward => form.step_forward()
  }
}

// The screen is in the query and not the path, so that a reload works on any host of plain files.
view Page(screen: Screen = :setups, id: Text = "") at "/" {
  var listener = shortcuts.Listener()

  <title>"{screen.label} · Robot Inspection Packet"</title>
  <div
    class="shell"
    on.mount={finish_entries_on_leaving()}
    on.keydown={if @listener.press(event, commands) is some(step) { take_step(step) }}
  >
    <TopBar current={screen}/>
    <main class="flow">
      <UnreadableWarning key={(screen, id)}/>
      match screen {
        :setups => <SetupsScreen/>
        :sections => <SectionsScreen open_id={id}/>
        :rulebook => <RulebookScreen/>
        :packet => <PacketScreen/>
      }
    </main>
    <FileDialog/>
    <dialog.ConfirmDialog/>
    <toasts.ToastList/>
    <tooltips.Tooltips/>
  </div>
}

// This is above Sign, and an entry ends it. So it keeps its room until the next screen.
view UnreadableWarning() {
  <KeptRoom is_shown={form.is_unreadable} class="alert warning with-action" role="alert">
    <p>
      "The form that was saved in this browser couldn't be read, so this is the sample or an older copy. Download it before you change anything."
    </p>
    <button on.click={team_file.download_unreadable()}>"Download what was saved"</button>
  </KeptRoom>
}

view TopBar(current: Screen) {
  <header>
    <a class="brand" href="/"><Icon name={icons.bot}/>"Inspection Packet"</a>
    <nav>
      for screen in Screen.all {
        <a href="/?screen={screen.name}" aria-current={if screen == current { "page" }}>
          match screen {
            :setups => <Icon name={icons.blocks}/>
            :sections => <Icon name={icons.clipboard_pen}/>
            :rulebook => <Icon name={icons.book_open}/>
            :packet => <Icon name={icons.file_check}/>
          }
          {screen.label}
        </a>
      }
    </nav>
    <div class="row">
      <button
        class="ghost icon"
        aria-label="Undo"
        data-tip="Undo"
        disabled={not form.can_undo}
        on.click={form.step_back()}
      >
        <Icon name={icons.undo_2}/>
      </button>
      <button
        class="ghost icon"
        aria-label="Redo"
        data-tip="Redo"
        disabled={not form.can_redo}
        on.click={form.step_forward()}
      >
        <Icon name={icons.redo_2}/>
      </button>
      <FileMenu/>
    </div>
  </header>
}
