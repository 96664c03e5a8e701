// What the laboratory measured.
import ./doppler { Frequency }
import ./fairness
import ./survey { Level }

// A strength only has a meaning beside those of the same molecule's other lines.
pub data Line {
  frequency: Frequency,
  strength: Level,
  transition: Text = "",

  // Within one molecule, the hyperfine components of a line share this number. It's kept here since
  // the search leaves some lines out, and a chain of components may pass through those.
  multiplet: Size? = none,
}

// Given the multiplet of another of the molecule's lines, says if the two are components of one.
pub fn Line.is_part_of(self, multiplet: Size?) -> Bool {
  multiplet is not none and @multiplet == multiplet
}

// A molecule's lines are sorted by this.
pub fn Line.order(self) -> (Frequency, Level, Str) { (@frequency, @strength, @transition[..]) }

// Either form of a catalog's line.
pub trait Listed { is_before(self, other: Self) -> Bool }

pub Line is Listed {
  fn is_before(self, other: Line) -> Bool { @order() < other.order() }
}

// A molecule, with its lines in either of the catalog's forms.
pub data Entry<L> { name: Text, lines: List<L> }

pub type Molecule = Entry<Line>

// Gathers each molecule's lines. Names and lines are sorted, so that the order of a catalog's rows
// can't break a tie later on. Names keep their case, since CO and Co are different things.
pub fn molecules_of<L: Listed + Copy>(take rows: List<(Text, L)>) -> List<Entry<L>> {
  var lines_by_name = Map<Text, List<L>>()
  for (name, line) in take rows { lines_by_name.get_or_insert(name, []).push(line) }

  var molecules = lines_by_name.map((name, lines) => Entry { name, lines })
  for edit molecule in molecules { molecule.lines.sort_with((a, b) => a.is_before(b)) }
  molecules.sort_by(molecule => molecule.name[..])
  molecules
}

// In hertz.
pub type Spacing = Int where it >= 0

// Joins those of a molecule's lines that steps of at most `hyperfine` lead between, if it's given.
pub fn join_components(edit lines: List<Line>, hyperfine: Spacing?) {
  require hyperfine is none
    or every at in 1..lines.size { lines[at - 1].frequency <= lines[at].frequency }

  claim if hyperfine is none { identical(lines, old lines) }
  claim lines.size == (old lines).size
  claim every at in 0..lines.size {
    identical(lines[at], Line { ..(old lines)[at], multiplet: lines[at].multiplet })
  }

  claim if hyperfine is some(step) {
    every j in 0..lines.size {
      every i in 0..j {
        fairness.are_components(lines[i], lines[j])
          == every at in i..j { lines[at + 1].frequency - lines[at].frequency <= step }
      }
    }
  }

  spacing = hyperfine else return
  var first: Size = 0
  for at in 0..lines.size {
    invariant lines.size == (old lines).size and (first < at or first == 0)

    invariant every it in 0..at {
      lines[it].multiplet is some(start)
        and start <= first
        and start <= it
        and (start == first) == (it >= first)
    }

    invariant every j in 0..at {
      every i in 0..j {
        fairness.are_components(lines[i], lines[j])
          == every it in i..j { lines[it + 1].frequency - lines[it].frequency <= spacing }
      }
    }

    if at > 0 and lines[at].frequency - lines[at - 1].frequency > spacing { first = at }
    lines[at].multiplet = first
  }
}
