// Draws the inventor in seven columns and four rows.
import extra/tui { Frame, Style }
import ./styles
import ./world { World }

const cloth = Style { color: :blue }
const leather = Style { color: :red }
const wool = Style { color: :magenta }
const water = Style { color: :cyan }

pub fn draw(edit frame: Frame, column: Int, row: Int, now: World) {
  var figure = Frame.new((7, 4))
  if now.has(:up) { draw_standing(edit figure, now) } else { draw_in_bed(edit figure, now) }
  for offset, runs in figure.runs() { frame.put_row(column, row + offset, runs) }
}

fn draw_in_bed(edit figure: Frame, now: World) {
  draw_head(edit figure, 1, now)
  figure.put(0, 3, "╓▒▒▒▒▒╖", wool)
}

fn draw_standing(edit figure: Frame, now: World) {
  draw_head(edit figure, 0, now)

  if now.has(:coat) {
    figure.put(1, 2, `/█:█\`, wool)
  } else {
    figure.put(1, 2, if now.has(:shirt) { `/▒Y▒\` } else { `/| |\` }, styles.plain)
  }

  if now.has(:wet) { put_pair(edit figure, 0, 2, ";", water) }

  if now.has(:trousers) {
    figure.put(2, 3, "█▀█", cloth)
  } else {
    figure.put(2, 3, "| |", styles.plain)
  }

  if now.has(:socks) { put_pair(edit figure, 1, 3, "_", wool) }
  if now.has(:boots) { put_pair(edit figure, 1, 3, "▄", leather) }
}

fn draw_head(edit figure: Frame, top: Int, now: World) {
  if now.has(:hat) {
    figure.put(1, top, "▄███▄", styles.plain)
  } else if now.has(:buttered) {
    figure.put(1, top, ",▄▄▄,", styles.warm)
  } else {
    figure.put(2, top, `/\_o`, styles.faint)
  }

  eye = if now.has(:awake) { "O" } else { "-" }
  mouth = if now.has(:awake) { "o" } else if now.has(:fed) { "u" } else { "." }
  skin = if now.has(:buttered) { styles.warm } else { styles.strong }
  figure.put(1, top + 1, "({eye}{mouth}{eye})", skin)
  figure.put(6, top, if now.has(:awake) { "!" } else { "z" }, water)
  if now.has(:earmuffs) { put_pair(edit figure, 0, top + 1, "@", wool) }
}

// Puts a mark on each side of him, so many columns in from the edges.
fn put_pair(edit figure: Frame, inset: Int, row: Int, mark: Str, style: Style) {
  figure.put(inset, row, mark, style)
  figure.put(6 - inset, row, mark, style)
}
