// Writes an identification for a person to read.
import printf
import unicode { Align }
import ./catalog { Line }
import ./criteria { Criteria }
import ./doppler { KilometersPerSecond, Megahertz }
import ./fit { Outcome }
import ./identify { Candidate, Identification }
import ./survey { Peak, Survey }
import ./temperature { Temperature }

// A wrong molecule can have thousands of absent lines, and its strongest few make the case.
const absent_lines_shown = 3

fn megahertz(hertz: Int) -> Text { Megahertz.units(hertz).text() }
fn kilometers_per_second(velocity: Int) -> Text { KilometersPerSecond.units(velocity).text() }
fn level(value: F64) -> Text { printf.format_double(value, 'g', 4) }

// A heading that starts with > is of a column that's aligned right.
fn section(title: Str, headings: [Str], take rows: List<List<Text>>) -> Text {
  safe_title = printf.replace_control_chars(title)
  if rows.is_empty() { return "{safe_title}: none\n" }
  alignments = headings.map(heading => if heading.starts_with(">") { Align.right } else { :left })
  rows.insert(0, headings.map(heading => "{heading.trim_prefix(">")}"))
  "{safe_title}\n{unicode.format_table(rows, alignments)}"
}

fn ranking(found: Identification, temperatures: Map<Text, Temperature>) -> Text {
  var rows = List<List<Text>>()
  for at, candidate in found.candidates {
    tally = candidate.fit.tally
    var row: List<Text> = [
      "{at + 1}",
      candidate.molecule.name,
      candidate.verdict.name,
      kilometers_per_second(candidate.fit.velocity),
      "{tally.score()}",
      "{tally.peaks}",
      "{candidate.unblended_peaks.size}",
      "{tally.absences}",
      "{tally.absent_percent().to_fixed(1)}%",
    ]

    if temperatures.get(candidate.molecule.name) is some(it) {
      row.append([it.kelvin.text(), it.basis.name])
    }

    rows.push(row)
  }

  var headings: List<Str> = [
    ">rank", "molecule", "verdict", ">km/s", ">score", ">peaks", ">unblended", ">absent", ">share",
  ]

  if not temperatures.is_empty() { headings.append([">K", "basis"]) }
  var text = section("Molecules", headings, rows)
  if not found.unmatched.is_empty() {
    text.add(
      "No detectable line matches: {printf.replace_control_chars(found.unmatched.join(", "))}\n"
    )
  }

  text
}

// One of a candidate's lines.
data Assignment { candidate: read Candidate, line: read Line, outcome: Outcome }

// For each peak, the lines on it of the molecules that weren't rejected.
fn assignments_by_peak(found: Identification, survey: Survey) -> List<List<Assignment>> {
  var by_peak = List.filled_by(survey.peaks.size, _ => List<Assignment>())
  for candidate in found.candidates {
    if candidate.verdict is :rejected { continue }
    for at, outcome in candidate.fit.outcomes {
      peak = outcome.assigned_peak() else continue
      by_peak[peak].push(Assignment { candidate, line: candidate.molecule.lines[at], outcome })
    }
  }

  by_peak
}

fn Assignment.is_plausible(self, criteria: Criteria) -> Bool {
  @candidate.fit.tally.is_plausible(criteria)
}

fn Assignment.is_own_blend(self, peak: Size) -> Bool {
  @outcome is :matched(_) and not @candidate.fit.lone_peaks.has(peak)
}

// Whether there's more than one line among them, if a line's components count as one.
fn are_several_lines(assignments: [Assignment]) -> Bool {
  first = assignments.first() else return false
  assignments[1..].any(it => {
    it.candidate.molecule.name != first.candidate.molecule.name
      or not it.line.is_part_of(first.line.multiplet)
  })
}

fn Assignment.row(self, peak: Peak, is_blend: Bool) -> List<Text> {
  var notes = List<Text>()
  if is_blend { notes.push("blend") }
  if @outcome is :uncounted(_) { notes.push("not counted") }
  if @candidate.verdict is :tentative { notes.push("tentative") }
  [
    megahertz(peak.frequency),
    level(peak.intensity),
    @candidate.molecule.name,
    @line.transition,
    megahertz(@line.frequency),
    kilometers_per_second(doppler.implied_velocity(@line.frequency, peak.frequency)),
    level(@candidate.fit.scale * @line.strength),
    notes.join(", "),
  ]
}

fn peak_sections(found: Identification, survey: Survey, criteria: Criteria) -> List<Text> {
  unidentified = Set.of(found.unidentified)
  var assigned_rows = List<List<Text>>(), unidentified_rows = List<List<Text>>()
  for at, assignments in assignments_by_peak(found, survey) {
    peak = survey.peaks[at]
    plausible = assignments.filter(it => it.is_plausible(criteria))
    is_blend = are_several_lines(plausible) or plausible.any(it => it.is_own_blend(at))
    if unidentified.has(at) {
      var names = assignments.map(it => copy it.candidate.molecule.name)
      names.dedup()
      note = if is_blend { "blend" } else { "" }
      unidentified_rows.push([
        megahertz(peak.frequency),
        level(peak.intensity),
        names.join(", "),
        note,
      ])
    } else {
      assigned_rows.extend(plausible.map(it => it.row(peak, is_blend)))
    }
  }

  [
    section(
      "Assigned peaks",
      [
        ">peak MHz", ">intensity", "molecule", "transition", ">rest MHz", ">km/s", ">predicted",
        "note",
      ],
      assigned_rows,
    ),
    section(
      "Unidentified peaks",
      [">peak MHz", ">intensity", "may include", "note"],
      unidentified_rows,
    ),
  ]
}

fn absent_rows(candidate: Candidate, survey: Survey) -> List<List<Text>> {
  Candidate { molecule, fit, .. } = candidate
  var absent = List<Size>()
  for at, outcome in fit.outcomes {
    if outcome.counts_against() { absent.push(at) }
  }

  absent.sort_by(at => -molecule.lines[at].strength)
  var rows = List<List<Text>>()
  for at in absent.first_items(absent_lines_shown) {
    line = molecule.lines[at]
    expected = doppler.shifted(line.frequency, fit.velocity)
    rows.push([
      molecule.name,
      line.transition,
      megahertz(line.frequency),
      megahertz(expected),
      level(fit.scale * line.strength),
      level(survey.noise_at(expected) else panic("an absent line is in a band")),
      if fit.outcomes[at] is :too_weak(peak) {
        level(survey.peaks[peak].intensity)
      } else {
        "none"
      },
    ])
  }

  if absent.size > rows.size {
    rows.push([molecule.name, "({absent.size - rows.size} more)"])
  }

  rows
}

pub fn summary(
  found: Identification,
  temperatures: Map<Text, Temperature>,
  survey: Survey,
  criteria: Criteria,
) -> Text {
  absent_lines = section(
    "Absent lines",
    ["molecule", "transition", ">rest MHz", ">expected MHz", ">predicted", ">noise", ">peak"],
    found.candidates.flat_map(candidate => absent_rows(candidate, survey)),
  )

  ([ranking(found, temperatures)] + peak_sections(found, survey, criteria) + [absent_lines]).join(
    "\n"
  )
}

fn describe(outcome: Outcome, candidate: Candidate) -> Str {
  match outcome {
    :matched(peak) => if candidate.unblended_peaks.has(peak) { "unblended" } else { "blended" }
    :buried(_) => "under a stronger peak"
    :too_weak(_) => "absent: the peak is too weak"
    :absent => "absent"
    :uncounted(_) => "assigned, but not counted"
    :too_faint => "too faint"
    :out_of_band => "outside the bands"
  }
}

// Says what became of each of one molecule's lines. Returns none if it isn't in the catalog.
pub fn explanation(
  found: Identification,
  temperatures: Map<Text, Temperature>,
  name: Str,
  survey: Survey,
) -> Text? {
  if found.unmatched.has(name) {
    return "{printf.replace_control_chars(name)} has no detectable line that matches a peak\n"
  }

  candidate = try found.candidates.first_where(it => it.molecule.name == name)
  velocity = candidate.fit.velocity
  var rows = List<List<Text>>()
  for at, outcome in candidate.fit.outcomes {
    line = candidate.molecule.lines[at]
    expected = doppler.shifted(line.frequency, velocity)
    peak = outcome.peak().map(it => survey.peaks[it])
    rows.push([
      line.transition,
      megahertz(line.frequency),
      megahertz(expected),
      level(candidate.fit.scale * line.strength),
      survey.noise_at(expected).map(noise => level(noise)) else "",
      peak.map(it => megahertz(it.frequency)) else "",
      peak.map(it => level(it.intensity)) else "",
      describe(outcome, candidate),
    ])
  }

  var title = "{name} is {candidate.verdict.name} at {kilometers_per_second(velocity)} km/s"
  if temperatures.get(name) is some(it) { title.add(" and {it.kelvin.text()} K ({it.basis.name})") }
  section(
    title,
    [
      "transition", ">rest MHz", ">expected MHz", ">predicted", ">noise", ">peak MHz", ">intensity",
      "outcome",
    ],
    rows,
  )
}
