// The team's details, and who has which section.
import avatar { Avatar }
import fields
import extra/data_table
import ../form
import ../rules/progress { outstanding, progress_of }
import ../rules/robot { Robot }
import ../rules/section { Section }
import ../team_file
import ./entries { TextField }
import ./signature { ProgressLabel }
import ./tags { PieceTag }

data Job { id: Text, title: Text, owner: Text, progress: Text }
Job is fields.Fields

fn job_of(robot: Robot, section: Section) -> Job {
  Job {
    id: section.id,
    title: section.title(),
    owner: section.owner(),
    progress: progress_of(robot, section).label,
  }
}

pub view TeamPage() {
  live total = form.robot.sections.size
  team = form.robot.team

  <article class="stack team">
    <hgroup>
      <h1>"Who does what"</h1>
      <p>
        "{@total - outstanding(form.robot).size} of {@total.with_noun("section", "sections")} signed. Open one to take it, fill it in and sign it."
      </p>
    </hgroup>
    <div class="fields">
      <TextField
        label="Team number"
        text={team.number}
        on.change={form.set_team(it => it.number = copy value)}
      />
      <TextField
        label="Team name"
        text={team.name}
        on.change={form.set_team(it => it.name = copy value)}
      />
      <TextField
        label="Robot name"
        text={team.robot_name}
        on.change={form.set_team(it => it.robot_name = copy value)}
      />
    </div>
    <Jobs/>
    <div class="card stack">
      <h2>"Working on several computers"</h2>
      <p>
        "The form is saved in this browser only. Send everyone the team file, have them fill in their sections and send it back, and merge each one here."
      </p>
      <div class="row">
        <button on.click={team_file.download()}>"Download the team file"</button>
        <button on.click={team_file.begin_opening()}>"Merge a teammate's file"</button>
      </div>
    </div>
  </article>
}

view Jobs() {
  live jobs = form.robot.in_order().map(section => job_of(form.robot, section))
  live columns = [
    data_table.column("title", "Section"),
    data_table.column("owner", "Student"),
    data_table.column("progress", "Progress"),
  ]
  live table = data_table.table(@jobs, job => job.id, @columns, is_paged: false)

  <data_table.Table table={@table} label="Sections and their students">
    view cell(job, field) {
      section = form.robot.section(job.id) else return
      match field {
        "title" => <a class="row-link named" href="/?screen=sections&id={job.id}">
          <PieceTag role={section.role}/>{job.title}
        </a>
        "owner" => if not job.owner.is_blank() {
          <span class="named"><Avatar name={job.owner} aria-hidden="true"/>{job.owner}</span>
        }
        else => <ProgressLabel progress={progress_of(form.robot, section)}/>
      }
    }
  </data_table.Table>
}
