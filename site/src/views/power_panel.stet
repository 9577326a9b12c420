// The base's power ports, each in the color of the piece that's plugged into it.
import ../rules/assembly { Assembly }
import ./tags { color_of }

pub view PowerPanel(built: Assembly) {
  <div class="panel on-blueprint">
    <span aria-hidden="true">"PORTS"</span>
    <ol aria-label="Power ports">
      for number in 1..=built.frame.ports { <Socket built={built} number={number}/> }
    </ol>
  </div>
}

view Socket(built: Assembly, number: Int) {
  live users = built.pieces.filter(piece => piece.facts.uses_port(number))
  live circuits = @users.sum(piece => piece.facts.circuits.count(it => it.power_port == number))
  live names = if @users.is_empty() { "free" } else { @users.map(it => it.title()).join(", ") }

  <li
    class="socket"
    class.clash={@circuits > 1}
    data-piece={@users.first().map(user => color_of(user.role))}
    data-tip="Port {number}: {@names}"
    aria-label="Port {number}: {@names}"
  >
    "{number}"
  </li>
}
