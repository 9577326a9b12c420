// The list of the form's sections, beside the one that's open.
import icons { Icon }
import router
import ../form
import ../rules/progress { progress_of }
import ../rules/section { Role, Section }
import ./section_editor { SectionEditor }
import ./section_findings { SectionFindings }
import ./sign_press { title_as_typed }
import ./tags { PieceTag }
import ./team_page { TeamPage }

pub view SectionsScreen(open_id: Str) {
  <div class="sections">
    <nav aria-label="Sections">
      <a href="/?screen=sections" aria-current={if form.robot.section(open_id) is none { "page" }}>
        <span class="mark"><Icon name={icons.users}/></span>
        <span class="title">"Who does what"</span>
      </a>
      <SectionLink section={form.robot.sections[0]} open_id={open_id}/>
      <h2>"Attachments"</h2>
      for section in form.robot.attachments() {
        <SectionLink section={section} open_id={open_id}/>
      }
      if form.robot.free_letter() is some(letter) {
        <AddButton role={:attachment(letter)} label="Add an attachment"/>
      } else {
        <small>"The form has room for eight attachments."</small>
      }
      <h2>"Shared parts"</h2>
      for section in form.robot.shared_parts() {
        <SectionLink section={section} open_id={open_id}/>
      }
      <AddButton role={:shared} label="Add a shared part"/>
    </nav>
    if form.robot.section(open_id) is some(open) {
      <div class="sheet">
        <SectionEditor key={open.id} section={open}/>
        <SectionFindings section={open}/>
      </div>
    } else {
      <TeamPage/>
    }
  </div>
}

view SectionLink(section: Section, open_id: Str) {
  <a href="/?screen=sections&id={section.id}" aria-current={if section.id == open_id { "page" }}>
    <PieceTag role={section.role}/>
    <span class="title">
      {if section.id == open_id { title_as_typed(section) } else { section.title() }}
    </span>
    if progress_of(form.robot, section) == :signed {
      <span class="mark success" role="img" aria-label="Signed"><Icon name={icons.check}/></span>
    }
  </a>
}

view AddButton(role: Role, label: Str) {
  <button class="ghost small" on.click={router.push("/?screen=sections&id={form.add(role)}")}>
    <Icon name={icons.plus}/>
    {label}
  </button>
}
