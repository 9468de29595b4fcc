# A long adventure of random orders that never flushes or takes a checkpoint.
loot; begin drop 5; open south; drop 1; step; east; begin shut south; shut west
finish; shoo west; loot; open south; west; south; north; loot
drop 1; east; begin open east; finish; east; drop 5; east; loot
west; begin drop 5; begin shut west; east; loot; step; shut east; loot
step; east; east; drop 8; step; open east; begin drop 6; step
west; loot; step; step; open east; west; begin loot; step
drop 6; step; south; begin open south; loot; step; drop 3; loot
finish; drop 2; loot; begin open east; finish; east; drop 1; loot
begin shoo east; north; east; step; open west; begin shut west; loot; west
west; step; south; step; step; step; north; east
west; west; east; south; step; south; step; begin shoo south
begin open south; drop 6; drop 5; finish; loot; west; drop 9; east
loot; south; begin shoo south; begin open north; finish; begin loot; begin shoo north; north
loot; begin drop 9; drop 3; west; begin drop 7; step; step; loot
step; step; loot; east; begin loot; step; west; step
begin drop 8; step; east; begin open south; west; step; east; step
shoo south; begin shoo west; south; open south; open south; step; north; west
drop 2; shut west; south; begin open north; begin open north; step; open south; step
drop 8; finish; shut north; south; north; begin loot; west; step
step; loot; open south; step; shoo south; step; begin open south; step
shoo west; step; begin open west; finish; south; south; north; begin drop 6
step; begin open south; step; begin open west; step; step; begin loot; step
west; step; east; step; open south; step; step; west
loot; begin shoo east; east; step; step; shut west; south; shut north
begin loot; step; north; west; loot; begin drop 5; south; step
finish; south; north; west; south; begin drop 9; begin loot; south
loot; south; loot; finish; north; loot; south; north
loot; begin loot; step; drop 2; loot; step; drop 6; south
begin open north; step; loot; drop 8; south; south; north; shoo south
step; loot; step; step; step; begin loot; begin loot; south
begin open north; south; north; step; begin shoo west; step; step; loot
begin loot; loot; step; step; begin loot; step; begin shoo west; west
south; step; open south; south; open north; loot; south; north
west; begin loot; west; shut west; begin open west; begin loot; drop 1; begin loot
west; step; step; step; step; step; west; shut south
step; step; step; begin loot; step; begin loot; south; step
step; drop 2; shoo west; step; step; step; west; open south
west; begin loot; finish; begin shoo west; begin open south; begin open west; open west; drop 3
loot; loot; loot; loot; shut west; loot; south; north
step; open south; begin open south; west; west; step; step; step
step; west; begin loot; step; begin loot; loot; step; west
step; shut west; west; step; loot; loot; begin drop 5; begin shoo west
begin loot; step; step; loot; west; open east; begin shoo west; step
begin loot; step; begin open east; finish; open east; west; west; loot
drop 6; west; begin shoo east; finish; west; open east; begin shoo east; drop 8
step; step; loot; drop 3; shut west; shoo west; east; west
west; loot; begin drop 3; step; east; drop 1; shut west; finish
shoo west; south; begin drop 2; south; step; south; begin loot; north
step; shut west; begin open west; step; loot; loot; shut west; begin shoo south
shut south; begin open west; step; step; step; step; step; step
