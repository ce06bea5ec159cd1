# Money to Send Home

Shares a migrant worker's coming paychecks among relatives' needs. SPEC.md has the brief, and
NOTES.md has the rules.
