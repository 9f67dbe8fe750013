# reservoir

A library for C that finds how much water a reservoir can promise each year. SPEC.md has the brief.
