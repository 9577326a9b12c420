// The packet's tables. Each shows all of its rows at once, since it's meant for paper.
import fields { Fields }
import extra/data_table { Column, Query }
import ../form
import ../packet

pub view SetupTable() {
  live columns = [
    text("code", "Setup"),
    text("name", "Attachments"),
    figure("weight", "Weight, g"),
    figure("length", "Length, mm"),
    figure("width", "Width, mm"),
    figure("height", "Height, mm"),
    figure("motors", "Motors"),
    figure("breakers", "Breakers, A"),
  ]

  <PaperTable
    id="setups"
    label="Legal setups"
    empty="No setup is legal yet."
    columns={@columns}
    rows={packet.setup_rows(form.robot, form.results.legal)}
    id_of={row => row.code}
  />
}

pub view LimitTable() {
  live columns = [
    text("check", "Check"),
    figure("limit", "Limit"),
    text("setup", "Setup to measure"),
    figure("declared", "Declared"),
    figure("spare", "To spare"),
    data_table.column("measured", "Inspector's reading", cell_class: "write-in", has_data: false),
  ]

  <PaperTable
    id="limits"
    label="Limits"
    columns={@columns}
    rows={packet.limit_rows(form.robot, form.results.legal)}
    id_of={row => row.check}
  />
}

pub view PieceTable() {
  live columns = [
    text("name", "Piece"),
    figure("weight", "Weight"),
    text("size", "Size and reach, mm"),
    text("mounts", "Mounts"),
    text("sharing", "Shared"),
    text("signed", "Signed by"),
  ]

  <PaperTable
    id="pieces"
    label="Pieces"
    columns={@columns}
    rows={packet.piece_rows(form.robot)}
    id_of={row => row.id}
  />
}

pub view CircuitTable() {
  live columns = [
    text("device", "Device"),
    figure("power_port", "Port"),
    text("piece", "Piece"),
    text("kind", "Kind"),
    text("wire", "Wire"),
    figure("breaker", "Breaker"),
  ]

  <PaperTable
    id="circuits"
    label="Circuits"
    empty="Nothing is wired yet."
    columns={@columns}
    rows={packet.circuit_rows(form.robot)}
    id_of={row => row.id}
  />
}

fn text(field: Str, label: Str) -> Column {
  data_table.column(field, label, sortable: false, cell_class: "wrap")
}

fn figure(field: Str, label: Str) -> Column {
  data_table.column(field, label, sortable: false, numeric: true)
}

view PaperTable<T: Fields + Owned + Copy>(
  rows: List<T>,
  id_of: fn(T) -> Text,
  columns: [Column],
  label: Str,
  empty: Str = "",
  ...div,
) {
  live table = data_table.table(rows, id_of, columns, Query { page_size: max(rows.size, 1) })

  <div ...><data_table.Table table={@table} label={label} empty={empty} cards={false}/></div>
}
