import ./catalog { Molecule }
import ./thermal { ThermalMolecule }

test "columns are found by name, however a spreadsheet wrote them" {
  text = "\u{feff}Intensity, width, Frequency_MHz\r\n2.5e-1, 3, 115271.2018\r\n\r\n"
  expect read_peaks(text) == [Peak { frequency: 115_271_201_800, intensity: 0.25 }]
}

test "a frequency is rounded to the hertz" {
  expect parse_frequency(each("115271.20180000001", "1.152712018e5")) == 115_271_201_800
}

test "every whole number of hertz reads back" (frequency: Frequency) {
  expect parse_frequency(Megahertz.units(frequency).text()) == frequency
}

test "a number that's out of range, or isn't one, is refused" {
  expect parse_frequency(each("", "x", "nan", "inf", "0.999", "-5", "1000000001", "1e300")) is none
  expect parse_level(each("", "nan", "inf", "0", "-1", "1e-101", "1e101")) is none
}

test "a catalog's rows are gathered by molecule, and sorted" {
  text = "molecule,frequency_mhz,strength,transition\nCo,3,1,\nCO,2,4,\"2,1\"\n CO ,1,1,1-0\n"
  expect read_catalog(text).plain == [
    Molecule {
      name: "CO",
      lines: [
        Line { frequency: 1_000_000, strength: 1.0, transition: "1-0" },
        Line { frequency: 2_000_000, strength: 4.0, transition: "2,1" },
      ],
    },
    Molecule { name: "Co", lines: [Line { frequency: 3_000_000, strength: 1.0 }] },
  ]
}

test "a band is read" {
  expect read_bands("low_mhz,high_mhz,noise\n1,2,0.5")
    == [Band { low: 1_000_000, high: 2_000_000, noise: 0.5 }]
}

test "a mistake names its line" {
  expect read_peaks("frequency_mhz,intensity\n5,1\n6,1\n5.0,2\n") fails Mistake {
    line: 4,
    message: "line 2 already has a peak at this frequency",
  }

  expect read_peaks(each("", "100,1\n")) fails Mistake {
    line: 1,
    message: "the header has no column named frequency_mhz",
  }

  expect read_peaks("frequency_mhz,intensity\n5\n") fails Mistake { line: 2, .. }
  expect read_bands("low_mhz,high_mhz,noise\n2,1,1") fails Mistake {
    line: 2,
    message: "low_mhz is above high_mhz",
  }

  expect read_catalog("molecule,frequency_mhz,strength\n ,1,1") fails Mistake {
    line: 2,
    message: "the molecule has no name",
  }
}

test "a damaged catalog is read or refused, without a panic" (position: u8, new_byte: u8?) {
  var bytes = copy "molecule,frequency_mhz,strength,transition\nCO,1.5e3,4,\"2,1\"\n".bytes
  at = Int(position) % bytes.size
  if new_byte is some(byte) { bytes[at] = byte } else { bytes.truncate(at) }
  _ = read_catalog(bytes.utf8_lossy()) catch _ { return }
}

test "a no-break space doesn't make a second molecule" {
  text = "molecule,frequency_mhz,strength\nCO,1,1\nCO\u{a0},2,1\n"
  expect read_catalog(text).plain.map(molecule => molecule.lines.size) == [2]
}

test "columns that aren't used may share a name" {
  expect read_peaks("frequency_mhz,error,intensity,error\n5,0.1,2,0.3\n")
    == [Peak { frequency: 5_000_000, intensity: 2.0 }]
}

test "other columns change nothing, whatever they're called and wherever they are" (
  extras: List<(u8, u8)>,
) {
  names = ["error", "Error", " error", "", "intensity"]
  var header: List<Text> = ["molecule", "frequency_mhz", "strength", "transition"]
  var cells: List<Text> = ["CO", "5", "2", "1-0"]
  expected = read_catalog("{header.join(",")}\n{cells.join(",")}")
  for (name, position) in extras {
    at = Int(position) % (header.size + 1)
    header.insert(at, names[Int(name) % names.size])
    cells.insert(at, "{name}")
  }

  expect read_catalog("{header.join(",")}\n{cells.join(",")}") == expected
}

test "a column that's used can't be given twice, and a row can't have more cells than columns" {
  name = each("strength", "Strength", "transition")
  expect read_catalog(
    "molecule,frequency_mhz,strength,transition,{name}\nCO,5,2,a,3"
  ) fails Mistake { line: 1, message: "two columns have the same name" }

  expect read_peaks("frequency_mhz,intensity\n90,000.5,1") fails Mistake {
    line: 2,
    message: "a row has a different number of cells than the header",
  }
}

const both_forms = "molecule,frequency_mhz,strength,log_intensity,lower_energy_cm\n"

test "a row with no strength is read by its energies, and one with a strength ignores them" {
  found = read_catalog(both_forms + "B,2, ,-100,100000\nA,1,4,junk,-1\nB,1,,100,0\n")
  expect found.plain == read_catalog("molecule,frequency_mhz,strength\nA,1,4").plain
  expect found.thermal == [
    ThermalMolecule {
      name: "B",
      lines: [
        ThermalLine { frequency: 1_000_000, log_intensity: 100.0, lower_energy: 0.0 },
        ThermalLine { frequency: 2_000_000, log_intensity: -100.0, lower_energy: 100_000.0 },
      ],
    },
  ]
}

test "a row with no strength needs both energies, in range" {
  expect read_catalog(
    both_forms + "A,1,,{each("", "x", "nan", "100.1", "-100.1")},5"
  ) fails Mistake {
    line: 2,
    message: "with no strength, log_intensity has to be a number from -100 to 100",
  }

  expect read_catalog(both_forms + "A,1,,-4,{each("", "inf", "-0.1", "100000.1")}") fails Mistake {
    line: 2,
    message: "with no strength, lower_energy_cm has to be a number from 0 to 100000",
  }
}

test "the header needs all the columns of one form" {
  (columns, missing) = each(
    ("transition", "strength"),
    ("log_intensity", "lower_energy_cm"),
    ("lower_energy_cm", "log_intensity"),
  )
  expect read_catalog("molecule,frequency_mhz,{columns}\n") fails Mistake {
    line: 1,
    message: "the header has no column named {missing}",
  }
}

test "a column of energies may be missing or repeated, until a row needs it" {
  (columns, cells) = each(("", ""), (",lower_energy_cm,lower_energy_cm", ",1,2"))
  header = "molecule,frequency_mhz,strength,log_intensity{columns}\n"
  expect read_catalog(header + "A,1,4,-3{cells}").plain.size == 1
  expect read_catalog(header + "A,1,,-3{cells}") fails Mistake {
    line: 2,
    message: "a row with no strength needs one column named lower_energy_cm",
  }
}

test "a molecule can't have rows of both forms, in either order" {
  (rows, line) = each(("A,1,4,,\nA,2,,-4,5\n", 3), ("A,2,,-4,5\nA,1,4,-4,5\n", 2))
  expect read_catalog(both_forms + rows) fails Mistake {
    line,
    message: "A has energies here, and a strength in another row",
  }
}
