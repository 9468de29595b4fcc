> cancel #2
Write the number without a #.

> spells
Spell 1 (loot, from the gate) has taken 1 of its 4 steps.
  It has locked gate.goblins.
  Next it needs gate.gold.
Spell 2 (open, from the gate) has taken 1 of its 4 steps.
  It has locked gate.south.
  It's waiting for spell 1 to free gate.goblins.

> cancel 2
Spell 2 fizzles: you let it go.
    #3  spell 2 ends, wholly undone
