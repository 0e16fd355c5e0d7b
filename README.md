# syllatap

Finds which command of a report card pipeline garbles Inuktitut syllabics. SPEC.md has the brief.
