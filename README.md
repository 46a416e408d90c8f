# Lipstick shade previews

A command that recolors one product photo into a whole range of shades. SPEC.md has the brief, and NOTES.md the rules.
