# Notes

## Open questions
- **Which versions of SNMP?** SPEC.md doesn't say. The library speaks v1 and v2c. Version 3 needs keys and clocks, and is left out.
- **Does disorder past a column's end count as failing to advance?** A batch usually runs on into whatever follows a column. SPEC.md makes no exception, so disorder there ends the walk too. A batch size of 1 avoids reading that far.
- **Should a walk have a limit on its rows?** SPEC.md gives none, so a device that invents new rows forever is walked until the daemon's own deadline.

## Rules that must always hold
1. Values share a row only when their complete keys match, even if columns have gaps.
2. No value that a walk accepted is lost, and a cell is only called missing once the device has passed over it.
3. Identifiers are compared number by number, and a reply that fails to advance ends the walk with an error.
4. Large counters keep every digit.
5. A row's key is exactly what its identifier spells, with nothing dropped or guessed.
6. A late, repeated, foreign or damaged packet never changes a table.
7. No packet can crash the daemon.
