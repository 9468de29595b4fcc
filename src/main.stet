// The Forgetful Wizard's Notebook: a dungeon game about how databases survive crashes.
import ./chart
import ./dungeon { Dungeon }

fn main() {
  for line in chart.draw(Dungeon.at_start()) { Console.print(line) }
  Console.print(chart.legend)
}
