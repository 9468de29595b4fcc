# The Forgetful Wizard's Notebook

A terminal dungeon game about how databases survive crashes. SPEC.md says what it's to become.
