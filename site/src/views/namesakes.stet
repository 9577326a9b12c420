// The warning that some shared parts have one name, and so may be one part that's counted twice.
import ../form
import ../rules/section { Section }

pub view NamesakeWarning(part: Section, children: view()) {
  live count = form.robot.namesakes(part).size + 1

  if @count > 1 {
    <div class="alert warning with-action" role="alert">
      <p>
        "{@count} shared parts are named “{part.title()}”. Each one counts, and the packet is a draft until you keep just one or rename them."
      </p>
      children()
    </div>
  }
}
