// The part of a section that says where a piece is bolted and how far it sticks out.
import ../form
import ../rules/section { Mount, Section }
import ./entries { DistanceField, set_member }
import ./tags { PieceTag, color_of }

pub view Placement(section: Section) {
  (id, reach) = (section.id, section.facts.reach)

  <fieldset>
    <legend>"Mounting points and reach"</legend>
    <p class="muted">
      if section.role == :base {
        "Tick the points that the base offers. "
      } else {
        "Tick the points that it's bolted to. Letters show what else uses each. "
      }
      "Reach is how far it sticks out past the frame, fully extended."
    </p>
    <div class="placement" data-piece={color_of(section.role)}>
      <DistanceField
        class="front"
        label="Front reach"
        distance={reach.front}
        on.change={form.describe(id, it => it.reach.front = value else 0)}
      />
      <DistanceField
        class="left"
        label="Left reach"
        distance={reach.left}
        on.change={form.describe(id, it => it.reach.left = value else 0)}
      />
      <div class="deck on-blueprint">
        for mount in Mount.all { <MountChoice section={section} mount={mount}/> }
      </div>
      <DistanceField
        class="right"
        label="Right reach"
        distance={reach.right}
        on.change={form.describe(id, it => it.reach.right = value else 0)}
      />
      <DistanceField
        class="rear"
        label="Rear reach"
        distance={reach.rear}
        on.change={form.describe(id, it => it.reach.rear = value else 0)}
      />
    </div>
  </fieldset>
}

view MountChoice(section: Section, mount: Mount) {
  live is_offered = form.robot.frame.mounts.has(mount)
  live is_ticked = if section.role == :base { @is_offered } else { section.facts.mounts.has(mount) }
  live others = form.robot.sections.filter(it => it.id != section.id and it.facts.mounts.has(mount))

  <label class="choice" class.absent={not @is_offered}>
    <input
      type="checkbox"
      aria-label="{mount.label} mount"
      checked={@is_ticked}
      on.change={tick(section, mount, checked)}
    />
    <span>{mount.label}</span>
    <span class="others">
      for other in @others { <PieceTag role={other.role}/> }
    </span>
  </label>
}

fn tick(section: Section, mount: Mount, is_on: Bool) {
  if section.role == :base {
    form.reframe(it => set_member(edit it.mounts, mount, is_on))
  } else {
    form.describe(section.id, it => set_member(edit it.mounts, mount, is_on))
  }
}
