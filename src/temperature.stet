// Chooses a temperature for each molecule that has energies.
import parallel
import ./catalog { Molecule }
import ./criteria { Criteria }
import ./survey { Survey }
import ./thermal { Excited, Kelvin, ThermalMolecule }

pub type Basis = fitted | assumed

pub data Temperature { kelvin: Kelvin, basis: Basis }

// A catalog that's ready to be judged, since every line has a strength.
pub data Resolved {
  molecules: List<Molecule>,             // by name
  temperatures: Map<Text, Temperature>,  // of those that had energies
}

// Adds molecules that have energies, each with its strengths at its temperature.
pub fn Resolved.add(
  edit self,
  molecules: [ThermalMolecule],
  assumed: Kelvin,
  survey: Survey,
  criteria: Criteria,
) {
  chosen = parallel.map(molecules, molecule => {
    temperature = Temperature { kelvin: assumed, basis: :assumed }
    lines = Excited(molecule.lines, temperature.kelvin, survey, criteria).lines
    (Molecule { name: molecule.name, lines }, temperature)
  })

  for (molecule, temperature) in take chosen {
    @temperatures[molecule.name] = temperature
    @molecules.push(molecule)
  }

  @molecules.sort_by(molecule => molecule.name[..])
}
