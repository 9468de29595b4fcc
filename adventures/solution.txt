# One way to win. Goblins snatch half of a room's gold, so they're best shooed out of empty rooms.
loot; east; loot
south; shoo north; loot; north; shoo south; loot
open east; east; loot; open east; east; loot
open south; south; shoo north; loot
open south; south; shoo north; loot
north; shoo north; loot
north; shoo west; loot
west; shoo west; loot
west; shoo south; loot
west; open south; south; loot
south; shoo north; loot; open east; east; loot
west; north; shoo south; loot; north
