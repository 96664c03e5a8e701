// Catalogs that give energies.
import server/scenarios { CommandResult, run_command, write_file }
import ../main { Example, expect_report, with_energies, with_example }

test "each molecule of the protostar gets its own temperature" with scenarios {
  explanation = """
    HC3N is accepted at 5.800 km/s and 9.9 K (fitted)
    transition       rest MHz   expected MHz  predicted  noise       peak MHz  intensity  outcome
                 72783.830000   72782.421872          4   0.02   72782.422000          4  unblended
                 81881.476000   81879.891862      3.404   0.02   81879.892000       3.62  unblended
                 90979.004000   90977.243855      2.704   0.02   90977.244000       2.59  unblended
                100076.402000  100074.465850      2.014   0.02  100074.466000        2.1  unblended
                109173.656000  109171.543848      1.412   0.02  109171.544000       1.32  unblended
                118270.753000  118268.464849     0.9339   0.02  118268.465000      0.957  unblended
                127367.681000  127365.216853     0.5841   0.02  127365.217000      0.638  unblended
                136464.426000  136461.785861     0.3461   0.02  136461.786000      0.341  unblended

    """
  with_example(:protostar, () => {
    expect run_command("peaks catalog bands --temperature 150") == Example.protostar.result()
    expect run_command("peaks catalog bands --temperature 150 --explain HC3N")
      == CommandResult { stdout: explanation }
  })
}

test "--no-fit judges molecules with energies at the assumed temperature" with scenarios {
  report = """
    Molecules
    rank  molecule  verdict     km/s  score  peaks  unblended  absent  share      K  basis
       1  OCS       accepted   6.199      7      7          7       0   0.0%  150.0  assumed
       2  HC3N      accepted   5.800      5      5          5       0   0.0%  150.0  assumed
       3  Plain     accepted   5.001      3      3          3       0   0.0%
       4  SiO       tentative  5.499      2      2          2       0   0.0%  150.0  assumed

    Assigned peaks
         peak MHz  intensity  molecule  transition       rest MHz   km/s  predicted  note
     72975.272000      0.564  OCS                    72976.781000  6.199     0.4849
     85137.343000      0.685  OCS                    85139.104000  6.201     0.6423
     87998.532000        0.6  Plain                  88000.000000  5.001        0.6
     94998.416000        0.3  Plain                  95000.000000  4.999        0.3
     97299.198000      0.875  OCS                    97301.210000  6.199     0.8132
    100074.466000        2.1  HC3N                  100076.402000  5.800     0.4412
    103998.265000       0.48  Plain                 104000.000000  5.001       0.48
    109171.544000       1.32  HC3N                  109173.656000  5.800     0.5071
    109460.801000       1.07  OCS                   109463.065000  6.201     0.9938
    118268.465000      0.957  HC3N                  118270.753000  5.800      0.573
    121622.125000       1.18  OCS                   121624.640000  6.199       1.18
    127365.217000      0.638  HC3N                  127367.681000  5.800      0.638
    133783.136000       1.42  OCS                   133785.903000  6.200      1.368
    136461.786000      0.341  HC3N                  136464.426000  5.800     0.7012
    145943.804000       1.46  OCS                   145946.822000  6.199      1.554

    Unidentified peaks
         peak MHz  intensity  may include  note
     72782.422000          4  HC3N
     81879.892000       3.62  HC3N
     86845.367000      0.438  SiO
     90977.244000       2.59  HC3N
    130266.250000       0.88  SiO

    Absent lines: none

    """
  with_example(:protostar, () => {
    expect run_command("peaks catalog bands --temperature 150 --no-fit")
      == CommandResult { stdout: report }
    expect run_command("peaks catalog bands --temperature 150 --explain SiO").stdout
      .starts_with("SiO is tentative at 5.499 km/s and 150.0 K (assumed)\n")
    expect run_command("peaks catalog bands --temperature 150 --explain Plain").stdout
      .starts_with("Plain is accepted at 5.001 km/s\n")
  })
}

test "molecules with no match are listed by name, and still bring the two columns" with scenarios {
  with_example(:protostar, () => {
    header = "molecule,frequency_mhz,strength,log_intensity,lower_energy_cm\n"
    write_file("catalog", header + "C,5,1,,\nB,5,,-4,1\nA,5,1,,\nPlain,88000,1,,\n")
    rows = run_command("peaks catalog bands --temperature 150").stdout.lines().map(row => "{row}")
    expect rows[1].ends_with("share  K  basis") and rows[2].ends_with("0.0%")
    expect rows[3] == "No detectable line matches: A, B, C"
  })
}

test "a fitted temperature is used even if it rejects what the assumed one would accept"
    with scenarios {
  report = """
    Molecules
    rank  molecule  verdict    km/s  score  peaks  unblended  absent  share     K  basis
       1  Warm      rejected  3.001      1      3          3       2  42.6%  57.7  fitted

    Assigned peaks: none

    Unidentified peaks
        peak MHz  intensity  may include  note
    79999.199000      0.775
    89999.099000      0.692
    99998.999000      0.559

    Absent lines
    molecule  transition       rest MHz   expected MHz  predicted  noise  peak
    Warm                  130000.000000  129998.698666     0.7689   0.02  none
    Warm                  140000.000000  139998.598564     0.7248   0.02  none

    """
  expect_report(
    report,
    peaks: "79999.199,0.775;89999.099,0.692;99998.999,0.559",
    catalog: "Warm,80000,-5.8988,1.5017;Warm,90000,-5.8588,6.7284;Warm,100000,-5.8287,14.0402;"
      + "Warm,130000,-5.3017,44.3161;Warm,140000,-5.1732,57.8832",
    bands: "70000,150000,0.02",
    options: "--temperature 12",
    columns: with_energies,
  )
}

test "chance peaks don't reject a faint molecule" with scenarios {
  report = """
    Molecules
    rank  molecule  verdict     km/s  score  peaks  unblended  absent  share    K  basis
       1  Faint     tentative  5.999      2      2          2       0   0.0%  8.0  assumed

    Assigned peaks: none

    Unidentified peaks
         peak MHz  intensity  may include  note
     79998.399000        0.4  Faint
     86998.259000      0.327  Faint
     95012.675000       0.64
    103013.743000      0.585
    111014.810000      0.538

    Absent lines: none

    """
  expect_report(
    report,
    peaks: "79998.399,0.4;86998.259,0.327;95012.675,0.64;103013.743,0.585;111014.81,0.538",
    catalog: "Faint,80000,-5.8973,0.8067;Faint,87000,-5.8635,1.9632;"
      + "Faint,95000,-5.8226,38.5332;Faint,103000,-5.7627,73.0181;"
      + "Faint,111000,-5.6918,114.4533;Faint,124000,-5.4918,51.4666;"
      + "Faint,131000,-5.5344,92.9352;Faint,142000,-5.4322,78.6676",
    bands: "70000,150000,0.02",
    options: "--temperature 8",
    columns: with_energies,
  )
}

const pairs_peaks = "83200.595,1.38;90000.63,0.9;98000.686,0.699;104000.734,1.53;112000.785,0.484;"
  + "124800.873,1.3;145601.011,1.07"

const pairs_catalog = "Pairs,83200,-4.0928,9.7134;Pairs,83200.1,-4.3233,13.8836;"
  + "Pairs,104000,-3.8150,15.6108;Pairs,104000.1,-4.0456,19.7810;"
  + "Pairs,124800,-3.5934,22.8958;Pairs,124800.1,-3.8239,27.0660;"
  + "Pairs,145600,-3.4113,31.5685;Pairs,145600.1,-3.6419,35.7387;"
  + "Narrow,90000,-5.8675,10.8986;Narrow,98000,-5.9286,11.3268;"
  + "Narrow,112000,-5.9973,11.9024"

test "blended peaks give a temperature, and levels that are too close don't" with scenarios {
  report = """
    Molecules
    rank  molecule  verdict      km/s  score  peaks  unblended  absent  share     K  basis
       1  Narrow    accepted   -2.099      3      3          3       0   0.0%  12.5  assumed
       2  Pairs     tentative  -1.979      4      4          0       0   0.0%  24.7  fitted

    Assigned peaks
         peak MHz  intensity  molecule  transition       rest MHz    km/s  predicted  note
     90000.630000        0.9  Narrow                 90000.000000  -2.099     0.9465
     98000.686000      0.699  Narrow                 98000.000000  -2.099      0.699
    112000.785000      0.484  Narrow                112000.000000  -2.101     0.4649

    Unidentified peaks
         peak MHz  intensity  may include  note
     83200.595000       1.38  Pairs        blend
    104000.734000       1.53  Pairs        blend
    124800.873000        1.3  Pairs        blend
    145601.011000       1.07  Pairs        blend

    Absent lines: none

    """
  expect_report(
    report,
    peaks: pairs_peaks,
    catalog: pairs_catalog,
    bands: "70000,150000,0.02",
    options: "--temperature 12.5",
    columns: with_energies,
  )
}

test "components are joined in a catalog of energies too" with scenarios {
  report = """
    Molecules
    rank  molecule  verdict     km/s  score  peaks  unblended  absent  share     K  basis
       1  Pairs     accepted  -1.979      4      4          4       0   0.0%  24.7  fitted
       2  Narrow    accepted  -2.099      3      3          3       0   0.0%  12.5  assumed

    Assigned peaks
         peak MHz  intensity  molecule  transition       rest MHz    km/s  predicted  note
     83200.595000       1.38  Pairs                  83200.000000  -2.144     0.9384
     83200.595000       1.38  Pairs                  83200.100000  -1.784     0.4416
     90000.630000        0.9  Narrow                 90000.000000  -2.099     0.9465
     98000.686000      0.699  Narrow                 98000.000000  -2.099      0.699
    104000.734000       1.53  Pairs                 104000.000000  -2.116     0.9989
    104000.734000       1.53  Pairs                 104000.100000  -1.828       0.47
    112000.785000      0.484  Narrow                112000.000000  -2.101     0.4649
    124800.873000        1.3  Pairs                 124800.000000  -2.097     0.9036
    124800.873000        1.3  Pairs                 124800.100000  -1.857     0.4253
    145601.011000       1.07  Pairs                 145600.000000  -2.082     0.7128
    145601.011000       1.07  Pairs                 145600.100000  -1.876     0.3354

    Unidentified peaks: none

    Absent lines: none

    """
  expect_report(
    report,
    peaks: pairs_peaks,
    catalog: pairs_catalog,
    bands: "70000,150000,0.02",
    options: "--temperature 12.5 --hyperfine 0.1",
    columns: with_energies,
  )
}
