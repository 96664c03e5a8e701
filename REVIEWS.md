# Reviews

## 2027-01-07, of 0211bfb
Tried:
- Over 15,000 small made-up spectra, with both forms of catalog, and with extreme frequencies, intensities and options. None panicked or depended on the order of rows. Without `--hyperfine`, each gave the same bytes as the build from before that option.
- 15,000 more with lifelike hyperfine lines, some with strangers' peaks, where the truth was known.
- README.md's three examples, odd values of `--hyperfine`, odd CSV, repeated rows, a molecule under two names, pipes and a full disk. All were right.
- Large catalogs, crowded spectra, many bands, wide tolerances and a wide range.

Below, one band from 80000 to 120000 MHz has a noise of 0.01, unless it says otherwise. A line is `MHz:strength`, and a peak is `MHz:intensity`.

### Bugs, worst first
**1. A second weak peak excuses a strong missing line, and gets the molecule accepted.**
- Input: lines 85000:1, 90000:1, 100000:1, and 110000:2 three times. Peaks 85000:1, 90000:1, 100000:1, 110000:0.4 and 110000.3:0.4. No options.
- Right answer: not accepted. The lines at 110000 are predicted at 6 together, and even both peaks there make only 0.8, which is short by more than `--factor`. So they're absent, with a share of 67% (rule 4 of NOTES.md, and "a molecule's detectable lines on one peak are added up"). Without the last peak, the molecule is tentative on one peak.
- It did: accepted, with 4 peaks, 0 absent and a share of 0.0%. NOTES.md does let a line move to a peak that's "enough for it alone", but here the outcome breaks rule 4.
- With `--hyperfine 0.1`, such a peak also counts as unblended. Take lines 90000:1, 100000:1 and six of strength 1 from 109999.975 to 110000.025, 0.01 apart, with peaks 90000:1, 100000:1, 110000:0.25 and 110000.3:0.25. That's accepted on 3 peaks, one of them 24 times weaker than the line that's assigned to it.

**2. One large molecule that isn't in a crowded spectrum takes minutes.**
- Input: `make.py 10000 1 10000 1`, from below. That's 10,000 peaks, and one molecule of 10,000 lines. No options.
- Right answer: a report in seconds. The same catalog takes 1 s against 10,000 peaks that are its own. The same peaks take 0.7 s against 25 molecules of 400 lines.
- It did: 200 s. With 2,000 of each it takes 0.4 s, and with 5,000 of each from 2 to 69 s, depending on the data. That's for each such molecule in the catalog.

**3. A band for each channel takes minutes at a wide tolerance.**
- Input: `make.py 3000 100 400 36000`, with `--tolerance 10`. The bands are 1 MHz wide, and all have the same noise.
- Right answer: a report in seconds. With the same range as one band (`make.py 3000 100 400 1`), it prints the same bytes in 7 s.
- It did: 200 s. With `--tolerance 5`, it's 22 s against 1.4 s. A survey with real molecules, and a noise that varies by channel, took 81 s at 5 and was stopped after 330 s at 10.

make.py writes p.csv, c.csv and b.csv:

    import random, sys
    peaks, molecules, lines, bands = map(int, sys.argv[1:]); r = random.Random(1); w = 36000 / bands
    def save(path, head, rows): open(path, "w").write("\n".join([head, *rows]))
    def f(): return r.uniform(80000, 116000)
    save("p.csv", "frequency_mhz,intensity", (f"{f():.6f},{3 * 10 ** -r.uniform(0, 2):.4g}" for _ in range(peaks)))
    save("c.csv", "molecule,frequency_mhz,strength", (f"M{i // lines},{f():.4f},{10 ** -r.uniform(0, 4):.4g}" for i in range(molecules * lines)))
    save("b.csv", "low_mhz,high_mhz,noise", (f"{80000 + i * w},{80000 + i * w + w},0.01" for i in range(bands)))

### For the owner to decide
These follow the rules as they're written, but could hurt a user. None gives a warning.
- **A missing line is excused if its components are each below the noise.** With a noise of 0.1, take lines and peaks of 1 at 90000, 100000 and 110000. A missing line 105000:1.5 rejects the molecule. As six components of 0.25, with `--hyperfine 0.1`, it's accepted with nothing absent.
- **Components below the noise also make fitted temperatures too high,** which README.md doesn't say. They add to the peak, but not to the strength that it's compared with. In 1,500 made-up molecules with exact intensities, 1,028 were fitted. The median was 14% too hot, a tenth were 49% or more, and the worst was 2.6 times.
- **A stranger's peak can make two unblended peaks of one line** whose components are under the line width apart. Lines 90000:1, 99999.9:1 and 100000.1:1, with peaks 90000:1 and 100000:2, are tentative with `--hyperfine 0.2`. A peak 100000.38:1 gets them accepted, with the option or without.
- **Components beyond the tolerance reject a real molecule,** even with `--hyperfine` under the line width. Three triplets of equal components 0.5 MHz apart, at 90000, 100000 and 110000, each have one peak at the middle. With `--hyperfine 1` they're rejected, and with `--tolerance 2` too they're accepted.
- **A molecule can move to hide its main line under a stranger's peak.** Lines and peaks of 1 at 90000, 100000 and 110000 are rejected for a missing line 105000:10. A peak 105000.6:100 gets them accepted at -0.857 km/s, though all three peaks give 0.
- **Three buried main lines reject a real molecule.** Lines of 1 at 85000, 90000 and 95000 under peaks of 20 do that, though four lines of 0.5 have peaks of 0.5.
- **One stranger's peak can spoil a temperature.** Three peaks give 20.0 K. One of 0.3 on a line at 120 cm⁻¹ makes that 140.2 K, still "fitted" and accepted.
- **One peak of components that are each below the noise isn't enough.** Six lines of 1 at 90000, with a peak of 0.12, are rejected for 100000:1.2 and 110000:1.2. Those would be below the noise if the six shared the peak.
- **One weak peak spares a molecule whose main line is missing.** Lines 90000:10, 100000:1 and 110000:1, with peaks 90000:0.04, 100030:1 and 110033:1, are tentative on the first peak, with nothing absent.
- **`--hyperfine` can lower a verdict by changing the fitted temperature.** One of the small spectra went from tentative at 20.4 K to rejected at the assumed 50 K. None of the 1,500 lifelike ones with energies did.
