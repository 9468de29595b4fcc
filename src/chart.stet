// Draws the rooms that the wizard has seen.
import ./dungeon { Direction, Dungeon, Place, columns, doorway, rows }

pub const legend = "@ you   $ gold   g goblin   # shut door   ? door open from one side only"

// A room's size in characters, counting its walls on the north and the west.
const room_width = 14
const room_height = 4

type Canvas { lines: List<List<u8>> }

fn Canvas.put(edit self, x: Int, y: Int, text: Str) {
  @lines[y][x..x + text.size].copy_from(text.bytes)
}

pub fn draw(dungeon: Dungeon) -> List<Text> {
  blank_line = List.filled(columns * room_width + 1, u8(' '))
  var canvas = Canvas { lines: List.filled(rows * room_height + 1, blank_line) }
  for room in Place.all {
    if dungeon.at(room, :seen) == 1 { draw_room(edit canvas, dungeon, room) }
  }

  canvas.lines.map(line => line.trim_end().utf8_lossy()).filter(line => not line.is_empty())
}

fn draw_room(edit canvas: Canvas, dungeon: Dungeon, room: Place) {
  left = Int(room) % columns * room_width
  top = Int(room) / columns * room_height
  for y in 0..=room_height {
    (end, middle) = if y % room_height == 0 { ("+", "-") } else { ("|", " ") }
    canvas.put(left, top + y, "{end}{middle.repeat(room_width - 1)}{end}")
  }

  gold = dungeon.at(room, :gold)
  canvas.put(left + 2, top + 1, room.name)
  if dungeon.at(room, :wizard) == 1 { canvas.put(left + 2, top + 2, "@") }
  if gold > 0 { canvas.put(left + 4, top + 2, "${gold}") }
  canvas.put(left + 2, top + 3, "g".repeat(dungeon.at(room, :goblins)))

  for direction in Direction.all {
    door = doorway(room, direction) else continue
    mark = door_mark(dungeon.cell(door.near_side()), dungeon.cell(door.far_side()))
    match direction {
      :north => canvas.put(left + room_width / 2 - 1, top, mark.repeat(3))
      :south => canvas.put(left + room_width / 2 - 1, top + room_height, mark.repeat(3))
      :west => canvas.put(left, top + room_height / 2, mark)
      :east => canvas.put(left + room_width, top + room_height / 2, mark)
    }
  }
}

table door_mark(near_side: u32, far_side: u32) -> Str {
  0 | 0 => "#"
  1 | 1 => " "
  _ | _ => "?"
}
