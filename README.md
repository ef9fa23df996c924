# A Pan of Ice

A one-button game about pancake ice and seals, written in Stet. SPEC.md has the brief.
