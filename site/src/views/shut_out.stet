// The warning that the pairing rules leave some attachments in no permitted setup.
import ../rules/section { Section }
import ../words

pub view ShutOutWarning(attachments: [Section], has_link: Bool = true) {
  if attachments.first() is some(first) {
    <div class="alert warning with-action" role="alert">
      <p>
        "{words.shut_out(attachments)} The packet is a draft until the pairing rules leave room for {if attachments.size == 1 { "it" } else { "each" }}."
      </p>
      if has_link {
        <a class="button" href="/?screen=sections&id={first.id}">"See the pairing rules"</a>
      }
    </div>
  }
}
