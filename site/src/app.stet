// An inspection form for a robot whose attachments are swapped between matches.
import icons { Icon }
import site
import widgets/tooltips
import ./form
import ./views/setups_screen { SetupsScreen }

const config = site.Config { base: "./" }

view Page() {
  <div class="shell">
    <header>
      <a class="brand" href="/"><Icon name={icons.bot}/>"Robot Inspection Packet"</a>
    </header>
    <main class="flow">
      if form.is_unreadable {
        <p class="alert warning" role="alert">
          "The form that was saved in this browser couldn't be read, so this is the sample."
        </p>
      }
      <SetupsScreen/>
    </main>
    <tooltips.Tooltips/>
  </div>
}
