# A long adventure of random orders, with a flush or a checkpoint after every thirty.
east; shut west; east; east; begin open east; south; loot; finish
south; begin drop 5; step; begin open south; step; south; step; loot
east; begin drop 8; step; begin shoo east; step; open east; south; south
begin open east; step; step; north; east; west; checkpoint; east
shut east; west; begin open west; begin shut west; finish; south; begin loot; open north
north; east; drop 7; step; drop 3; east; east; begin open west
loot; west; begin loot; drop 2; loot; south; begin open south; step
step; loot; begin drop 9; begin loot; step; checkpoint; finish; east
north; south; north; east; begin loot; step; step; east
east; drop 3; east; west; west; drop 3; begin loot; east
step; drop 4; shut west; step; step; begin drop 5; west; west
begin open east; step; step; step; flush; west; begin loot; loot
west; step; step; loot; step; step; west; step
step; loot; step; step; step; begin loot; step; finish
east; west; east; west; loot; west; loot; begin open east
loot; east; begin open south; checkpoint; begin open south; finish; south; north
open west; drop 5; south; loot; north; west; begin drop 5; begin loot
begin open east; step; finish; west; loot; shut west; begin shoo west; drop 6
west; begin open west; begin loot; step; step; step; step; open east
begin open west; east; flush; step; step; south; begin shut south; open south
step; drop 1; drop 7; south; south; south; begin loot; finish
loot; loot; shut north; north; west; begin loot; step; east
step; south; south; south; begin loot; north; south; begin shoo north
begin drop 4; checkpoint; north; begin shut west; step; step; step; south
step; south; drop 9; step; begin open north; step; south; begin drop 5
step; step; drop 5; loot; north; open north; step; step
step; south; open north; step; loot; loot; begin drop 6; step
flush; north; step; step; step; open south; west; step
shut south; begin loot; step; begin drop 3; open west; west; west; begin shut south
step; west; shut south; open south; west; south; step; west
step; drop 7; loot; south; shoo north; begin open south; begin shoo south; flush
open north; step; north; drop 3; step; open south; step; begin drop 9
south; south; begin loot; step; shoo north; step; begin loot; step
step; finish; north; west; open south; west; shut west; open south
begin loot; step; south; drop 5; loot; begin shut south; flush; begin open north
south; north; step; open north; step; begin loot; north; begin drop 5
south; begin open north; step; begin open north; north; south; step; step
south; begin shoo west; step; begin loot; step; west; north; shoo south
begin drop 4; loot; south; step; open west; checkpoint; north; south
begin loot; step; shoo north; drop 8; begin loot; open north; step; west
loot; step; step; west; begin open west; shoo north; step; west
step; open west; step; begin drop 4; step; step; west; step
begin shoo west; loot; step; step; flush; step; west; step
north; loot; step; loot; shoo south; begin open south; loot; step
begin drop 6; step; drop 4; loot; south; begin loot; step; loot
loot; step; loot; begin loot; west; loot; east; north
north; step; open south; flush; west; step; step; south
north; south; step; north; loot; step; west; west
loot; drop 2; west; open south; begin drop 8; finish; begin shut west; begin shoo west
finish; shoo west; south; north; south; begin loot; south; begin loot
