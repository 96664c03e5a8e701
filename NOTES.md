# Notes

## Rules that must always hold
Comments in src/ cite these by number.

1. Every line assigned to a molecule is within tolerance of that molecule's one velocity.
2. No molecule is accepted without the required number of distinct peaks that it shares with no other line. With `--hyperfine`, a line's components count as one line. Lines of different molecules are never components, so a plausible rival on a peak always makes it a blend.
3. A line that's outside the observed bands or below the noise, at the scale and velocity that its molecule's peaks give, never counts against it.
4. A strong line that should have appeared, and didn't, always counts against its molecule. It's never excused by a scale or a velocity that the molecule's matched peaks don't support.
5. No peak is lost: each is either explained by an accepted molecule or listed as unidentified, and never both.
6. The order of the rows in the files doesn't change the answer.
7. If some velocity in the range would see a molecule accepted, were it the only one in the catalog, then it gets such a velocity, however many lines it has. That covers only the velocities and scales that README.md and the rules below allow, at the temperature that the molecule is given.
8. A fitted temperature is within 5% of the one that the molecule's reported matched peaks give. So it's never picked just to excuse a missing line.
9. Apart from showing the temperatures, the report is what plain strengths at those temperatures would give.
10. No peak is assigned detectable lines of one molecule that together are over `--factor` times too strong for it.
11. For a molecule by itself at one temperature, lowering `--max-absent` never raises its verdict.

## Other rules that a user would notice
These add to "How it decides" in README.md, and use its terms. A line is *buried* if it's detectable and under a far stronger peak.

### Input
- Frequencies are from 1 to 1e9 MHz, and are rounded to the hertz. Intensities, strengths and noise are from 1e-100 to 1e100, so absorption isn't supported.
- Two peaks at the same frequency are a mistake in the file. Any other listed peak can be assigned, even if it's below the noise or outside the bands. Those outside get a warning.
- Names are case-sensitive, since CO isn't Co.
- A band includes its edges, and where bands overlap, the quietest counts. It's a line's shifted frequency that has to be in the band.
- A row that has a `strength` isn't checked for `log_intensity` or `lower_energy_cm`. Those two columns may be repeated unless some row needs them.
- `--temperature` and `--no-fit` are allowed, and change nothing, if no molecule has energies.

### Lines and peaks
- **A line's peak** is the nearest within tolerance, or the lower of two that tie. A molecule's detectable lines on one peak are added up before they're compared with it. Each molecule is compared separately, so a peak that's over `--factor` times too strong for each is an unidentified blend that names them, even where their sum is right.
- **Moving to another peak.** If a peak is too weak for its detectable lines, each would move to the strongest other peak within tolerance, if that's enough for it alone. None moves to a peak that's too weak for all that would, together with the molecule's detectable lines that are nearest to it. So a line can be absent beside a peak that's enough for it alone. Those that stay are compared with the first peak again.
- **A peak's nearest lines count only toward whether it's too weak for a line that moves there.** The lines that move are matched or buried by their own sum, and don't change that for the nearest ones. So a weak line that moves onto a strong line's peak is buried there, though it would be matched if that were its nearest.
- **A buried line** blends with any other line that's assigned to its peak. It counts neither for nor against its molecule, and doesn't explain the peak.
- **An undetectable line** is assigned only to a peak that has none of its molecule's detectable lines. One that agrees with the peak, and is twice as strong as the rest, takes it alone. Otherwise they share it, unless it's too strong for their sum. It blends with other molecules' lines there. It can also change which of two equally acceptable fits its molecule gets, and rivals may blend with it in only one of them.
- **Two lines at the same frequency** are a blend, unless the weaker is left out as undetectable, or `--hyperfine` joins them.
- **A chain of components** may pass through any of the molecule's lines, even one that's below the noise or outside the bands. A line that's missing on both sides of a found component still counts once, but under "Absent lines", the three rows and the "more" count components.

### The scale
- **Three peaks give the scales.** They're the peaks of the lines that are strongest against their noise. A peak's usual scale takes in only the lines that would be detectable at it. The median of the three is used, but if that leaves lines absent or too few peaks, each is tried, and the one that fits best is used. The same peaks give the shared scales. If every scale rejects the molecule, the best score is reported.
- **A molecule doesn't move to gain by a shared scale.** Whether one is used is settled at each velocity, where usual scales that match nothing count as rejecting the molecule. But if the molecule isn't rejected at its peaks' own velocity, it can't get further by moving to use one. Nor can it move to be accepted at one if a higher `--max-absent` would leave it tentative there.
- **A molecule with no matched or absent line** rests on the detectable peaks that its lines explain, and the limit on the scale holds by those. It can be tentative even if a line is buried. If that's only by its own faint lines, they explain the peak together.

### The velocity
- **An accepted velocity outranks an exact one.** A spectrum that's exactly a molecule's lines doesn't keep its velocity if the molecule is only tentative there, and another would see it accepted (rule 7). That takes lines at the very same frequency, which blend the true peaks.
- **Which velocity is preferred.** After one that sees the molecule accepted comes one that makes it plausible, then one that matches a line and doesn't reject it, and then one where it only explains peaks. So it's rejected only if every velocity and scale that's tried rejects it. One whose main line has a barely detectable peak can be tentative on that peak alone, if the other lines would then be buried or undetectable. Ties in the score go to more peaks, a fit that's the whole spectrum to within a hundredth of the tolerance and of each intensity, stronger lines, closer agreement, and then the middle of the range.
- **Which velocities are compared.** The score is compared only in the middle of each alignment of lines with peaks, or at the peaks' own velocity if the middle would excuse a missing line. A molecule with over 500 alignments is tried in steps of half the tolerance, if that's fewer. A velocity that puts its most prominent line exactly on a peak is taken if it's plausible there and does better without a tie, or if it fits the whole spectrum exactly. Any other velocity is taken only if the molecule stands better there. If over 50 might, only an even sample of them is compared, so long as one of those does.
- **The reported velocity** is the median of the matched lines', as the report shows them, unless that would make one of them absent or lower the molecule's standing. The move from it that's needed to keep lines matched includes keeping one detectable, or away from a nearer peak that would bury it. Of two equal moves, it's the one to the lower velocity. Lines may take other peaks when the molecule moves, so it moves again until it stays put. If that goes round in a circle, it takes the lowest velocity in the circle.

### Temperatures
- A molecule's strengths at a temperature can span 200 powers of ten, as plain ones can. If they span more, those beyond an end count as being at it, in `--explain` too, and so as equal to each other. At least 100 powers of ten are kept on each side of the strongest line that could be in a band or on a peak. The temperature that peaks give always comes from the true strengths.
- The temperature that peaks give is rounded before it's compared with any limit. The 5% is of the fitted temperature, so 100.0 K has settled if its peaks give from 95.0 to 105.0 K.
- A molecule with no matched line is tentative on the detectable peaks that its lines explain, so a fitted temperature that rejects it on one of those is kept. If the fitted temperature is dropped, the molecule takes the assumed one, and not another that settled.
- A molecule with energies that's listed as having no match has none at the assumed temperature, and `--explain` gives no temperature for it.
