// Places some panels on a small screen of characters, and draws them. Each # is part of an anchor,
// and each % is part of a region to avoid.
import popover { ArrowSize, Extent, Placement, Rect, Request }

const screen = Rect.at(0, 0, 56, 12)

fn main() {
  show_tooltip()
  show_dropdown()
  show_cascade()
  show_avoiding()
}

fn show_tooltip() {
  button = Rect.at(47, 10, 8, 1)
  tooltip = popover.place(Request {
    anchor: button,
    size: Extent { width: 24, height: 3 },
    clips: [screen],
    arrow: ArrowSize { width: 2, length: 1 },
    corner_radius: 1,
  })

  var canvas = Canvas.new()
  canvas.fill(button, '#')
  canvas.draw(tooltip, "Saves your changes")
  canvas.print("A tooltip flips and slides, and its arrow stays with the button.")
  for rejection in tooltip.rejections { Console.print("  {rejection}") }
}

fn show_dropdown() {
  var canvas = Canvas.new(), previous: Placement? = none
  for frame, y in [5, 9, 5, 2] {
    button = Rect.at(1 + 14 * frame, y, 6, 1)
    dropdown = popover.place(Request {
      anchor: button,
      size: Extent { width: 12, height: 4 },
      clips: [screen],
      sides: [:bottom, :top],
      align: :start,
      previous,
    })

    canvas.fill(button, '#')
    canvas.draw(dropdown, "Frame {frame + 1}")
    previous = dropdown
  }

  canvas.print("As its button moves, a dropdown changes sides only when it has to.")
}

fn show_cascade() {
  button = Rect.at(44, 0, 6, 1)
  size = Extent { width: 12, height: 6 }
  var menu = popover.place(Request { anchor: button, size, clips: [screen], align: :start })

  var canvas = Canvas.new()
  canvas.fill(button, '#')
  canvas.draw(menu, "File")
  for label in ["Export", "Picture", "Format"] {
    row = Rect.at(menu.rect.left, menu.rect.top + 2, menu.rect.width(), 1)
    menu = popover.place_or_cover(Request.submenu(menu, row, size, [screen]))
    canvas.draw(menu, label)
  }

  canvas.print("Once a cascade has turned left, it keeps going left.")
}

fn show_avoiding() {
  avoid = [Rect.at(12, 3, 3, 2), Rect.at(19, 6, 17, 2), Rect.at(39, 2, 17, 2)]
  var canvas = Canvas.new(), notes = List<Text>()
  for region in avoid { canvas.fill(region, '%') }
  for (label, x) in [("Slid", 7), ("Shrunk", 25), ("Covers", 45)] {
    button = Rect.at(x, 1, 4, 1)
    menu = popover.place_or_cover(Request {
      anchor: button,
      size: Extent { width: 10, height: 7 },
      min_size: Extent { width: 10, height: 3 },
      clips: [screen],
      sides: [:bottom],
      avoid: copy avoid,
    })

    canvas.fill(button, '#')
    canvas.draw(menu, label)
    for at in menu.covered { notes.push("  The menu at {x} had to cover region {at}.") }
  }

  canvas.print("A menu slides or shrinks to stay off a region, and covers one only if it must.")
  for note in notes { Console.print(note) }
}

type Canvas { rows: List<List<u8>> }

fn Canvas.new() -> Canvas {
  Canvas { rows: List.filled(screen.height(), List.filled(screen.width(), u8('.'))) }
}

fn Canvas.fill(edit self, rect: Rect, mark: u8) {
  for y in rect.top..rect.bottom {
    for x in rect.left..rect.right { @rows[y][x] = mark }
  }
}

fn Canvas.write(edit self, x: Int, y: Int, text: Str) {
  for at, byte in text.bytes { @rows[y][x + at] = byte }
}

fn Canvas.draw(edit self, placement: Placement, label: Str) {
  rect = placement.rect
  for y in rect.top..rect.bottom {
    (end, middle) = if y == rect.top or y == rect.bottom - 1 { ("+", "-") } else { ("|", " ") }
    @write(rect.left, y, "{end}{middle.repeat(rect.width() - 2)}{end}")
  }

  @write(rect.left + 2, rect.top + 1, label)

  // The tip is a point between two characters.
  if placement.arrow?.tip is some(tip) {
    match placement.side {
      :top => @write(tip.x - 1, tip.y - 1, `\/`)
      :bottom => @write(tip.x - 1, tip.y, `/\`)
      :left => @write(tip.x - 1, tip.y, ">")
      :right => @write(tip.x, tip.y, "<")
    }
  }
}

fn Canvas.print(self, title: Str) {
  Console.print("\n{title}")
  for row in @rows { Console.print(row.utf8_lossy()) }
}
