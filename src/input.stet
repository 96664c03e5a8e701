// Reads the three CSV files. Columns are found by name, and any others are ignored.
import csv
import unicode
import ./catalog { Line }
import ./doppler { Frequency, Megahertz }
import ./resolve { Catalog }
import ./survey { Band, Level, Peak }
import ./thermal { LogIntensity, ThermalLine, Wavenumber }

pub data Mistake { line: Size, message: Text }

data Row { line: Size, names: [Text], cells: [Text] }

fn mistake(row: Row, take message: Text) -> Mistake { Mistake { line: row.line, message } }

// csv.named_reader would refuse any repeated name, even of a column that's ignored.
fn read_rows<T: Owned>(
  text: Str,
  required_of: fn([Text]) -> List<Text>,  // given the header
  optional: [Str],
  read_row: fn(Row) -> T fails Mistake,
) -> List<T> {
  var rows = List<T>(), reader = csv.reader(text, ',')
  {
    names = if reader.next() {
      reader.row.map(name => unicode.trim(name).lower_ascii())
    } else {
      []
    }

    required = required_of(names)
    if required.first_where(column => not names.has(column)) is some(missing) {
      fail Mistake { line: reader.line, message: "the header has no column named {missing}" }
    }

    if names.any(
      name => (required.has(name) or optional.has(name)) and names.count(it => it == name) > 1
    ) {
      fail csv.ParseError { line: reader.line, kind: :duplicate_column }
    }

    while reader.next() {
      if reader.row.size != names.size {
        fail csv.ParseError { line: reader.line, kind: :wrong_cell_count }
      }

      rows.push(read_row(Row { line: reader.line, names, cells: reader.row }))
    }
  } catch csv.ParseError(e) {
    fail Mistake { line: e.line, message: "{e.kind.message()}" }
  }

  rows
}

fn Row.get(self, column: Str) -> Text? { unicode.trim(@cells[try @names.find(column)]) }

fn cell(row: Row, column: Str) -> Text {
  row.get(column) else panic("the header was checked for this column")
}

// Rounds to the nearest hertz, since other programs often write more digits than they know.
fn parse_frequency(text: Str) -> Frequency? {
  megahertz = try Megahertz.from_float(try text.to_float(), :half_even)
  Frequency.of(megahertz.units)
}

fn parse_level(text: Str) -> Level? { Level.of(try text.to_float()) }
fn parse_log_intensity(text: Str) -> LogIntensity? { LogIntensity.of(try text.to_float()) }
fn parse_wavenumber(text: Str) -> Wavenumber? { Wavenumber.of(try text.to_float()) }

fn frequency_in(row: Row, column: Str) -> Frequency {
  parse_frequency(cell(row, column))
    else fail mistake(row, "{column} has to be a number from 1 to 1e9")
}

fn level_in(row: Row, column: Str) -> Level {
  parse_level(cell(row, column))
    else fail mistake(row, "{column} has to be a positive number, from 1e-100 to 1e100")
}

pub fn read_peaks(text: Str) -> List<Peak> {
  var line_by_frequency = Map<Int, Size>()
  read_rows(text, _ => ["frequency_mhz", "intensity"], [], row => {
    frequency = frequency_in(row, "frequency_mhz")
    if line_by_frequency.get(frequency) is some(earlier) {
      fail mistake(row, "line {earlier} already has a peak at this frequency")
    }

    line_by_frequency[frequency] = row.line
    Peak { frequency, intensity: level_in(row, "intensity") }
  })
}

pub fn read_bands(text: Str) -> List<Band> {
  read_rows(text, _ => ["low_mhz", "high_mhz", "noise"], [], row => {
    low = frequency_in(row, "low_mhz")
    high = frequency_in(row, "high_mhz")
    if low > high { fail mistake(row, "low_mhz is above high_mhz") }
    Band { low, high, noise: level_in(row, "noise") }
  })
}

const energy_columns = ["log_intensity", "lower_energy_cm"]

fn catalog_columns(header: [Text]) -> List<Text> {
  needs_energies = not header.has("strength") and energy_columns.any(column => header.has(column))
  form: List<Text> = if needs_energies { energy_columns.map(it => "{it}") } else { ["strength"] }
  ["molecule", "frequency_mhz"] + form
}

// A blank strength is a mistake of its own, unless the header offers energies in its place.
fn Row.has_energies(self) -> Bool {
  (@get("strength") else "").is_empty() and energy_columns.any(column => @names.has(column))
}

// The header's check may have passed over this column, which a catalog of strengths ignores.
fn energy_cell(row: Row, column: Str) -> Text {
  if row.names.count(name => name == column) != 1 {
    fail mistake(row, "a row with no strength needs one column named {column}")
  }

  cell(row, column)
}

fn thermal_line_in(row: Row, frequency: Frequency, take transition: Text) -> ThermalLine {
  log_intensity = parse_log_intensity(energy_cell(row, "log_intensity"))
    else fail mistake(row, "with no strength, log_intensity has to be a number from -100 to 100")
  lower_energy = parse_wavenumber(energy_cell(row, "lower_energy_cm"))
    else fail mistake(row, "with no strength, lower_energy_cm has to be a number from 0 to 100000")
  ThermalLine { frequency, log_intensity, lower_energy, transition }
}

pub fn read_catalog(text: Str) -> Catalog {
  var plain = List<(Text, Line)>(), with_energies = List<(Text, ThermalLine)>()
  var first_lines = Map<Text, Size>()  // of the molecules that have energies
  _ = read_rows(text, catalog_columns, ["transition"], row => {
    name = cell(row, "molecule")
    if name.is_empty() { fail mistake(row, "the molecule has no name") }
    frequency = frequency_in(row, "frequency_mhz")
    transition = row.get("transition") else ""
    if row.has_energies() {
      _ = first_lines.get_or_insert(name, row.line)
      with_energies.push((name, thermal_line_in(row, frequency, transition)))
    } else {
      plain.push((name, Line { frequency, strength: level_in(row, "strength"), transition }))
    }
  })

  for (name, _) in plain {
    line = first_lines.get(name) else continue
    fail Mistake { line, message: "{name} has energies here, and a strength in another row" }
  }

  Catalog { plain: catalog.molecules_of(plain), thermal: catalog.molecules_of(with_energies) }
}
