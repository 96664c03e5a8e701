# Reviews

## 2027-01-07, of 0211bfb
Tried:
- Over 15,000 small made-up spectra, with both forms of catalog, and with extreme frequencies, intensities and options. None panicked or depended on the order of rows. Without `--hyperfine`, each gave the same bytes as the build from before that option.
- 15,000 more with lifelike hyperfine lines, some with strangers' peaks, where the truth was known.
- README.md's three examples, odd values of `--hyperfine`, odd CSV, repeated rows, a molecule under two names, pipes and a full disk. All were right.
- Large catalogs, crowded spectra, many bands, wide tolerances and a wide range.

Below, one band from 80000 to 120000 MHz has a noise of 0.01, unless it says otherwise. A line is `MHz:strength`, and a peak is `MHz:intensity`.

### Bugs, worst first
**1. A second weak peak excuses a strong missing line, and gets the molecule accepted.**
- Input: lines 85000:1, 90000:1, 100000:1, and 110000:2 three times. Peaks 85000:1, 90000:1, 100000:1, 110000:0.4 and 110000.3:0.4. No options.
- Right answer: not accepted. The lines at 110000 are predicted at 6 together, and even both peaks there make only 0.8, which is short by more than `--factor`. So they're absent, with a share of 67% (rule 4 of NOTES.md, and "a molecule's detectable lines on one peak are added up"). Without the last peak, the molecule is tentative on one peak.
- It did: accepted, with 4 peaks, 0 absent and a share of 0.0%. NOTES.md does let a line move to a peak that's "enough for it alone", but here the outcome breaks rule 4.
- With `--hyperfine 0.1`, such a peak also counts as unblended. Take lines 90000:1, 100000:1 and six of strength 1 from 109999.975 to 110000.025, 0.01 apart, with peaks 90000:1, 100000:1, 110000:0.25 and 110000.3:0.25. That's accepted on 3 peaks, one of them 24 times weaker than the line that's assigned to it.

**2. One large molecule that isn't in a crowded spectrum takes minutes.**
- Input: `make.py 10000 1 10000 1`, from below. That's 10,000 peaks, and one molecule of 10,000 lines. No options.
- Right answer: a report in seconds. The same catalog takes 1 s against 10,000 peaks that are its own. The same peaks take 0.7 s against 25 molecules of 400 lines.
- It did: 200 s. With 2,000 of each it takes 0.4 s, and with 5,000 of each from 2 to 69 s, depending on the data. That's for each such molecule in the catalog.

**3. A band for each channel takes minutes at a wide tolerance.**
- Input: `make.py 3000 100 400 36000`, with `--tolerance 10`. The bands are 1 MHz wide, and all have the same noise.
- Right answer: a report in seconds. With the same range as one band (`make.py 3000 100 400 1`), it prints the same bytes in 7 s.
- It did: 200 s. With `--tolerance 5`, it's 22 s against 1.4 s. A survey with real molecules, and a noise that varies by channel, took 81 s at 5 and was stopped after 330 s at 10.

make.py writes p.csv, c.csv and b.csv:

    import random, sys
    peaks, molecules, lines, bands = map(int, sys.argv[1:]); r = random.Random(1); w = 36000 / bands
    def save(path, head, rows): open(path, "w").write("\n".join([head, *rows]))
    def f(): return r.uniform(80000, 116000)
    save("p.csv", "frequency_mhz,intensity", (f"{f():.6f},{3 * 10 ** -r.uniform(0, 2):.4g}" for _ in range(peaks)))
    save("c.csv", "molecule,frequency_mhz,strength", (f"M{i // lines},{f():.4f},{10 ** -r.uniform(0, 4):.4g}" for i in range(molecules * lines)))
    save("b.csv", "low_mhz,high_mhz,noise", (f"{80000 + i * w},{80000 + i * w + w},0.01" for i in range(bands)))

### For the owner to decide
These follow the rules as they're written, but could hurt a user. None gives a warning.
- **A missing line is excused if its components are each below the noise.** With a noise of 0.1, take lines and peaks of 1 at 90000, 100000 and 110000. A missing line 105000:1.5 rejects the molecule. As six components of 0.25, with `--hyperfine 0.1`, it's accepted with nothing absent.
- **Components below the noise also make fitted temperatures too high,** which README.md doesn't say. They add to the peak, but not to the strength that it's compared with. In 1,500 made-up molecules with exact intensities, 1,028 were fitted. The median was 14% too hot, a tenth were 49% or more, and the worst was 2.6 times.
- **A stranger's peak can make two unblended peaks of one line** whose components are under the line width apart. Lines 90000:1, 99999.9:1 and 100000.1:1, with peaks 90000:1 and 100000:2, are tentative with `--hyperfine 0.2`. A peak 100000.38:1 gets them accepted, with the option or without.
- **Components beyond the tolerance reject a real molecule,** even with `--hyperfine` under the line width. Three triplets of equal components 0.5 MHz apart, at 90000, 100000 and 110000, each have one peak at the middle. With `--hyperfine 1` they're rejected, and with `--tolerance 2` too they're accepted.
- **A molecule can move to hide its main line under a stranger's peak.** Lines and peaks of 1 at 90000, 100000 and 110000 are rejected for a missing line 105000:10. A peak 105000.6:100 gets them accepted at -0.857 km/s, though all three peaks give 0.
- **Three buried main lines reject a real molecule.** Lines of 1 at 85000, 90000 and 95000 under peaks of 20 do that, though four lines of 0.5 have peaks of 0.5.
- **One stranger's peak can spoil a temperature.** Three peaks give 20.0 K. One of 0.3 on a line at 120 cm⁻¹ makes that 140.2 K, still "fitted" and accepted.
- **One peak of components that are each below the noise isn't enough.** Six lines of 1 at 90000, with a peak of 0.12, are rejected for 100000:1.2 and 110000:1.2. Those would be below the noise if the six shared the peak.
- **One weak peak spares a molecule whose main line is missing.** Lines 90000:10, 100000:1 and 110000:1, with peaks 90000:0.04, 100030:1 and 110033:1, are tentative on the first peak, with nothing absent.
- **`--hyperfine` can lower a verdict by changing the fitted temperature.** One of the small spectra went from tentative at 20.4 K to rejected at the assumed 50 K. None of the 1,500 lifelike ones with energies did.

## 2027-01-07, of e579179
This looked where the review above didn't. The code is the same, and that review's bugs weren't tried again.

Tried:
- 12,000 small spectra, each changed in one way at a time: a stricter option, a narrower range, a fixed velocity, a band cut in pieces, or a line added or removed. No assigned line was out of tolerance, and the ranking's peak counts agreed with `--explain`. Under one even band, no fixed velocity gave a better verdict.
- 7,000 linear and symmetric rotors with energies, from 5 to 300 K, some among strangers' peaks.
- 16,000 spectra of close lines that the telescope resolves, at a known velocity.
- A catalog given twice, overlapping bands, a link, a file cut short inside a quote, other encodings and line ends, and control characters. 100,000 bands that all overlap take 15 s.

All data was made up, and nothing panicked. Inputs are written as above, with the same band unless it says otherwise.

### Bugs, worst first
**1. A spectrum that's exactly the catalog gets the wrong velocity, and its strongest peaks are left unidentified.**
- Input: lines 84000:0.3, 84000.39:0.09, 90000:0.3, 90000.42:0.09, 96000:0.3 and 96000.45:0.09, and the same six as peaks. No options.
- Right answer: accepted at 0 km/s on all six peaks, with a score of 6. It gives that with `--tolerance 0.5`, or with the range fixed at 0. Finding the shift is SPEC.md's first job, and README.md says that the best score wins.
- It did: accepted at -1.399 km/s, with a score of 3. The strong lines are assigned to the weak lines' peaks, and the three peaks of 0.3 are unidentified, with no molecule named. NOTES.md does say that scores are compared only in the middle of each alignment, but no owner would want this answer.
- It happened with lines from one to two tolerances apart. Of 4,500 exact spectra with such doublets or triplets, 1,325 got a wrong velocity and a lower score. With 0.1 km/s of scatter, only 5 of 4,500 did.

**2. Missing lines, or a stricter `--max-absent`, turn a tentative molecule into an accepted one.**
- Input: a noise of 0.1. At each of 90000, 100000 and 110000, four lines of 1, 0.35, 0.25 and 0.25, and a peak of 1.35. That's tentative, with three blends. Now add lines 85000:0.4, 95000:0.4 and 105000:0.4, which have no peaks.
- Right answer: no better than tentative. SPEC.md counts absent lines as evidence against a molecule, and nothing was added in its favor.
- It did: accepted, with three unblended peaks and nothing absent. With only the first of those lines added, it's tentative with a share of 9.0%, but accepted with `--max-absent 0`.
- Each step follows README.md's rule on shared scales, so the cure may need the owner. Of the 12,000 small spectra, four got a better verdict with `--max-absent 5` than with 20.

**3. A large molecule that's in the spectrum takes minutes if its lines come in pairs.** Degenerate pairs do that, and so does joining two catalogs that both list it.
- Input: `pairs.py 3000 2`, from below. That's 3,000 peaks, and one molecule with two rows for each. No options.
- Right answer: a report in seconds. `pairs.py 5000 2` takes 3 s with `--hyperfine 0`, and `pairs.py 10000 1` takes 2 s.
- It did: 98 s. `pairs.py 5000 2` was stopped after 400 s.

**4. The reported velocity isn't the matched lines' median.**
- Input: lines of 1 at 90000, 100000 and 110000. Peaks of 1 at 90000, 100000, 100000.4 and 110000.2. No options.
- Right answer: 0.000 km/s. The assigned rows give 0.000, 0.000 and -0.545. NOTES.md promises their median unless a line would be absent there or the molecule would stand lower, and neither is so.
- It did: -0.545 km/s. About 4% of the small spectra were off their median with no such reason, most by under 0.3 km/s.

**5. Cutting a band in two, with the same noise, changes the velocity.**
- Input: the same lines, and peaks of 1 at 90001, 100001.111 and 110001.222, which all give -3.33 km/s. The bands are 80000 to 100000.82 and 100000.82 to 110001.1, so the last peak is just outside them.
- Right answer: -2.997 km/s, as with one band from 80000 to 110001.1. The observation is the same, and that's as far as the molecule needs to move to keep its last line in the band.
- It did: -2.458 km/s, and -2.331 with bands of 0.1 MHz. Cutting the bands changed the velocity in 71 of the small spectra, by up to 0.9 km/s. It changed no verdict.

**6. A blend isn't noted if it's its molecule's only peak.**
- Input: lines 90000:1 and 90000.1:1, and one peak 90000.05:2. No options.
- Right answer: the peak's row has the note "blend". README.md calls a peak a blend if it holds several lines of one molecule, and `--explain` calls both lines blended.
- It did: the row names the molecule, with no note.

pairs.py writes p.csv, c.csv and b.csv:

    import random, sys
    r = random.Random(1); n, copies = map(int, sys.argv[1:])
    lines = [(r.uniform(80000, 116000), 3 * 10 ** -r.uniform(0, 2)) for _ in range(n)]
    def save(path, head, rows): open(path, "w").write("\n".join([head, *rows]))
    save("p.csv", "frequency_mhz,intensity", (f"{f + r.gauss(0, 0.05):.6f},{s:.4g}" for f, s in lines))
    save("c.csv", "molecule,frequency_mhz,strength", (f"A,{f:.4f},{s:.4g}" for f, s in lines * copies))
    save("b.csv", "low_mhz,high_mhz,noise", ["80000,120000,0.01"])

### For the owner to decide
These too follow the rules as they're written, and give no warning.
- **Two similar rotors take each other's peaks.** Take lines at 81534.11, 90593.059, 99651.85 and 108710.53, and a second molecule at 81541.98, 90601.777, 99661.47 and 108721.01, like two isotopologues of HC3N. Both are at 5.8 km/s, with 0.1 km/s of scatter. Only 33 of 200 spectra came out right. In 151 both were tentative on the same peaks, and in 16 both were accepted on each other's, 29 km/s off. With a range of 0 to 12 km/s, all were right. The report doesn't say when another velocity scores as well.
- **Of two clouds, the one that's 100 times fainter can be reported.** Lines of 1 at 90000, 100000 and 110000 have peaks of 10 at 89998.2, 99998.01 and 109997.8, and of 0.1 at 89991, 99990 and 109989. The faint ones agree more closely, and win. The bright ones are unidentified, with no molecule named.
- **A rival's line that's 0.4% of a peak makes it a blend.** The same lines, on peaks of 10, are only tentative beside a molecule with lines of 1 at 85000, 95000 and 100000, whose own two peaks are 0.04.
- **A fitted temperature can be far off with no stranger's peak, and has no error beside it.** With up to 20% of scatter in the intensities, 93 of the 7,000 rotors were off by over a factor of two, 50 of them in clean spectra. Four were rejected that the true temperature accepts. One, at 11.8 K with five peaks near the noise limit, was fitted at 25.9 K.
- **A line far below the noise can get a molecule accepted with `--hyperfine`.** Lines of 1 at 90000, 100000, 110000 and 110000.3, with peaks 90000:1, 100000:1 and 110000.15:2, are tentative with `--hyperfine 0.2`. A line 110000.15:0.00001 chains the last two, and they're accepted.
- **A one-peak molecule's peak isn't shown if an accepted molecule has it too.** The molecule is ranked as tentative, and only `--explain` says on which peak.
- **Ditto marks swallow a row.** If two rows in turn end with a lone `"` in an ignored column, CSV reads them as one. Losing a missing main line that way turned rejected into accepted.
