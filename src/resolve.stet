// Makes a catalog ready to be judged, whichever form its molecules have.
import parallel
import ./catalog { Molecule }
import ./criteria { Criteria }
import ./survey { Survey }
import ./temperature { Policy, Temperature, choose }
import ./thermal { Excited, ThermalMolecule }

// A molecule has either strengths or energies.
pub data Catalog { plain: List<Molecule> = [], thermal: List<ThermalMolecule> = [] }

// A catalog in which every line has a strength, and components are joined.
pub data Resolved {
  molecules: List<Molecule>,             // by name
  temperatures: Map<Text, Temperature>,  // of those that had energies
}

// A molecule with energies gets its strengths at the temperature that's chosen for it. Returns none
// if there's such a molecule, and no policy.
pub fn Catalog.resolve(
  take self,
  policy: Policy?,
  survey: Survey,
  criteria: Criteria,
) -> Resolved? {
  var molecules = take @plain, temperatures = Map<Text, Temperature>()
  for edit molecule in molecules {
    catalog.join_components(edit molecule.lines, criteria.hyperfine)
  }

  if @thermal.is_empty() { return Resolved { molecules, temperatures } }

  // Fitting judges a molecule at many temperatures, so its lines come joined from each.
  given = try policy
  chosen = parallel.map(@thermal, molecule => {
    temperature = choose(molecule.lines, given, survey, criteria)
    lines = Excited(molecule.lines, temperature.kelvin, survey, criteria).lines
    (Molecule { name: molecule.name, lines }, temperature)
  })

  for (molecule, temperature) in take chosen {
    temperatures[molecule.name] = temperature
    molecules.push(molecule)
  }

  molecules.sort_by(molecule => molecule.name[..])
  Resolved { molecules, temperatures }
}
