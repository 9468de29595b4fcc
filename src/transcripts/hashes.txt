> finish#1
Write the number without a #.

> step 1
Done.

> spells
Spell 1 (loot, from the gate) has taken 1 of its 4 steps.
  It has locked gate.goblins.
  Next it needs gate.gold.

> blackout
*** You BLACK OUT, on purpose. ***
You're out cold. Type "wake", or first "look" at what's in "storage".

> notebook #3
Write the number without a #.

> wake #4
Write the number without a #.
