# The checker plays this after a recovery, to try the mind that recovery gave back. It may begin in
# any room, so its spells may fizzle, and an order that's then refused is skipped.

# A spell commits, on top of pages that recovery left unwritten.
loot

# Half of another reaches storage, and a checkpoint says that no page lacks anything.
begin drop 1; step; step
flush
checkpoint
