# Notes

## Open questions about the spec
- **How many unblended peaks are required?** The spec gives no number. It's 3 unless the user says otherwise.
- **How much absence rules a molecule out?** One bad catalog entry shouldn't, and a missing main line should. So absent lines are weighed by strength, and may hold 20% of it unless the user says otherwise.
- **Whose lines make a peak a blend?** Any single line can be shifted onto any nearby peak, so a molecule with one peak is no evidence of a blend. Lines count if their molecule isn't rejected and has two peaks (or one, if only one is required), whether or not it's accepted in the end.
- **Can a molecule have two velocities?** The spec says that its lines share one, so a second component's peaks are left unidentified.

## Rules that must always hold
1. Every line assigned to a molecule is within tolerance of that molecule's one velocity.
2. No molecule is accepted without the required number of distinct peaks that it shares with no other line.
3. A line outside the observed bands, or below the noise, never counts against its molecule.
4. A strong line that should have appeared, and didn't, always counts against its molecule.
5. No peak is lost: each is either explained by an accepted molecule or listed as unidentified, and never both.
6. The order of the rows in my files doesn't change the answer.
