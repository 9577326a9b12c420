// The list of the form's sections, beside the one that's open.
import icons { Icon }
import router
import ../form
import ../rules/section { Role, Section }
import ./section_editor { SectionEditor }
import ./tags { PieceTag }

pub view SectionsScreen(open_id: Str) {
  live open = form.robot.section(open_id) else form.robot.sections[0]

  <div class="sections">
    <nav aria-label="Sections">
      <SectionLink section={form.robot.sections[0]} open_id={@open.id}/>
      <h2>"Attachments"</h2>
      for section in form.robot.attachments() {
        <SectionLink section={section} open_id={@open.id}/>
      }
      if form.robot.free_letter() is some(letter) {
        <AddButton role={:attachment(letter)} label="Add an attachment"/>
      } else {
        <small>"The form has room for eight attachments."</small>
      }
      <h2>"Shared parts"</h2>
      for section in form.robot.shared_parts() {
        <SectionLink section={section} open_id={@open.id}/>
      }
      <AddButton role={:shared} label="Add a shared part"/>
    </nav>
    <SectionEditor key={@open.id} section={@open}/>
  </div>
}

view SectionLink(section: Section, open_id: Str) {
  <a href="/?screen=sections&id={section.id}" aria-current={if section.id == open_id { "page" }}>
    <PieceTag role={section.role}/>
    <span class="title">{section.title()}</span>
  </a>
}

view AddButton(role: Role, label: Str) {
  <button class="ghost small" on.click={router.push("/?screen=sections&id={form.add(role)}")}>
    <Icon name={icons.plus}/>
    {label}
  </button>
}
