// The form for one section.
import icons { Icon }
import router
import widgets/toasts
import ../form
import ../rules/progress { progress_of }
import ../rules/section { Section }
import ./circuits { Circuits }
import ./entries { DistanceField, WithUnit }
import ./namesakes { NamesakeWarning }
import ./needs { Needs }
import ./number_input { NumberInput }
import ./pairing_rules { PairingRules }
import ./placement { Placement }
import ./sign_press { NameField, title_as_typed }
import ./signature { Signature }
import ./tags { PieceTag }

pub view SectionEditor(section: Section) {
  id = section.id

  <article class="editor">
    // Only this header is above Sign, and sign_press.stet says why.
    <header>
      <PieceTag role={section.role}/>
      <h1>{title_as_typed(section)}</h1>
      if section.role != :base {
        <button class="ghost" on.click={remove(section)}>
          <Icon name={icons.trash_2}/>"Remove"
        </button>
      }
    </header>
    <Signature
      owner={section.owner()}
      progress={progress_of(form.robot, section)}
      subject="this section"
      source="the real robot"
      saved_name={section.facts.name}
      on.assign={form.change((it, now) => it.assign(id, value, now))}
      on.sign={form.change((it, now) => it.set_signed(id, value, now))}
    />
    <div class="fields">
      <NameField section={section}/>
      <WithUnit label="Weight" unit="g" hint={weight_hint(section)}>
        <NumberInput
          label="Weight"
          kind={:grams}
          number={section.facts.grams}
          on.change={form.describe(id, it => it.grams = value)}
        />
      </WithUnit>
      <DistanceField
        label="Height"
        hint="From the floor to its top"
        distance={section.facts.height}
        on.change={form.describe(id, it => it.height = value)}
      />
      if section.role == :base { <FrameFields/> }
    </div>
    <NamesakeWarning part={section}>
      <button on.click={keep_only(section)}>"Keep this one"</button>
    </NamesakeWarning>
    <Placement section={section}/>
    <Circuits section={section}/>
    if section.role is :attachment(_) or not section.facts.ids(:needs).is_empty() {
      <Needs section={section}/>
    }
    if section.role is :attachment(_) { <PairingRules section={section}/> }
  </article>
}

fn weight_hint(section: Section) -> Str {
  if section.role == :shared { "Counted once in a setup" } else { "Without any shared parts" }
}

fn remove(section: Section) {
  toasts.show("Removed “{section.title()}”. Undo brings it back.")
  router.push("/?screen=sections")
  form.change((it, now) => it.remove(section.id, now))
}

fn keep_only(part: Section) {
  toasts.show("Kept only this “{part.title()}”. Undo takes that back.")
  form.change((it, now) => it.keep_only(part.id, now))
  Window.focus("progress")
}

view FrameFields() {
  frame = form.robot.frame

  <DistanceField
    label="Frame length"
    distance={frame.length}
    on.change={form.reframe(it => it.length = value)}
  />
  <DistanceField
    label="Frame width"
    distance={frame.width}
    on.change={form.reframe(it => it.width = value)}
  />
  <WithUnit label="Power ports" unit="ports">
    <NumberInput
      label="Power ports"
      kind={:ports}
      number={frame.ports}
      on.change={if value is some(ports) { form.reframe(it => it.ports = ports) }}
    />
  </WithUnit>
}
