// What the laboratory measured.
import ./doppler { Frequency }
import ./survey { Level }

// A strength only has a meaning beside those of the same molecule's other lines.
pub data Line { frequency: Frequency, strength: Level, transition: Text = "" }

// A molecule's lines are sorted by this.
pub fn Line.order(self) -> (Frequency, Level, Str) { (@frequency, @strength, @transition[..]) }

pub data Molecule { name: Text, lines: List<Line> }

// Gathers each molecule's lines. Names and lines are sorted, so that the order of a catalog's rows
// can't break a tie later on. Names keep their case, since CO and Co are different things.
pub fn molecules_of(take rows: List<(Text, Line)>) -> List<Molecule> {
  var lines_by_name = Map<Text, List<Line>>()
  for (name, line) in take rows { lines_by_name.get_or_insert(name, []).push(line) }

  var molecules = lines_by_name.map((name, lines) => Molecule {
    name,
    lines: lines.sorted_by(line => line.order()),
  })

  molecules.sort_by(molecule => molecule.name[..])
  molecules
}
