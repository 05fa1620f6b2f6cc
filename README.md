# Digging Up a Lost Town

A full-screen terminal game about archaeology. SPEC.md has the brief.
