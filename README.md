# Losses the Company Keeps

Compares insurance quotes by what the company still pays. SPEC.md has the brief, and NOTES.md the rules.
