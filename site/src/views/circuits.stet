// The part of a section that lists its motors and other devices, and how each is wired.
import icons { Icon }
import ../form
import ../rules/section { Circuit, Section, Wire }
import ./number_input { NumberInput }

pub view Circuits(section: Section) {
  <fieldset>
    <legend>"Motors, wires and breakers"</legend>
    if section.facts.circuits.is_empty() {
      <p class="muted">"Nothing here draws power. Add a circuit for each device that does."</p>
    }
    <div class="circuits" tabindex="-1">
      for index, circuit in section.facts.circuits key index {
        <CircuitRow
          id={section.id}
          index={index}
          circuit={circuit}
          count={section.facts.circuits.size}
        />
      }
    </div>
    <button class="add" on.click={add_circuit(section)}>
      <Icon name={icons.plus}/>"Add a circuit"
    </button>
  </fieldset>
}

view CircuitRow(id: Str, index: Size, circuit: Circuit, count: Size) {
  number = index + 1

  <div class="circuit">
    <label class="device">
      <span>"Device"</span>
      <input
        id="device-{index}"
        aria-label="Device {number}"
        autocomplete="off"
        value={circuit.device}
        on.change={revise(id, index, it => it.device = value.trim())}
      />
    </label>
    <label class="motor">
      <span>"Motor"</span>
      <input
        type="checkbox"
        aria-label="Device {number} is a motor"
        checked={circuit.is_motor}
        on.change={revise(id, index, it => it.is_motor = checked)}
      />
    </label>
    <label class="power">
      <span>"Port"</span>
      <select
        aria-label="Port {number}"
        value={circuit.power_port}
        on.change={revise(id, index, it => it.power_port = value)}
      >
        <option value="">"Choose"</option>
        for choice in 1..=max(form.robot.frame.ports, circuit.power_port else 1) {
          <option value="{choice}">{port_label(id, choice)}</option>
        }
      </select>
    </label>
    <label class="wire">
      <span>"Wire"</span>
      <select
        aria-label="Wire {number}"
        value={circuit.wire}
        on.change={revise(id, index, it => it.wire = value)}
      >
        <option value="">"Choose"</option>
        for wire in Wire.all { <option value={wire.name}>{wire.label}</option> }
      </select>
    </label>
    <label class="breaker">
      <span>"Breaker"</span>
      <span class="input">
        <NumberInput
          label="Breaker {number}"
          kind={:amps}
          number={circuit.breaker}
          on.change={revise(id, index, it => it.breaker = value)}
        />
        <span aria-hidden="true">"A"</span>
      </span>
    </label>
    // The key makes this another button once a circuit has gone, and Stet then drops the rest of a
    // double click.
    <button
      key={count}
      id="remove-circuit-{index}"
      class="ghost icon"
      aria-label="Remove circuit {number}"
      on.click={remove_circuit(id, index)}
    >
      <Icon name={icons.x}/>
    </button>
  </div>
}

// Says who else is on a port, so that a student can pick one that's free.
fn port_label(id: Str, number: Int) -> Text {
  if number > form.robot.frame.ports { return "{number} · not on the base" }
  others = form.robot.sections.filter(it => it.id != id and it.facts.uses_port(number))
  if others.is_empty() {
    "{number}"
  } else {
    "{number} · {others.map(it => it.title()).join(", ")}"
  }
}

fn add_circuit(section: Section) {
  form.describe(section.id, it => it.circuits.push(Circuit {}))
  Window.focus("device-{section.facts.circuits.size}")
}

fn remove_circuit(id: Str, index: Size) {
  form.describe(id, it => if index < it.circuits.size { _ = it.circuits.remove(index) })
  Window.focus("remove-circuit-{index}")
}

fn revise(id: Str, index: Size, change: pure fn(edit Circuit)) {
  form.describe(id, it => if index < it.circuits.size { change(edit it.circuits[index]) })
}
