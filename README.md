# Election Results Publisher
Publishes polling station tallies and corrections to a public results server. SPEC.md says what it's for, and NOTES.md lists its rules.
