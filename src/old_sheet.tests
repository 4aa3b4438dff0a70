// A sheet as the program saved it before sheets had names, after the keys r440, Enter, - and s.
pub const old_sheet = """
  HARPSICHORD TUNING SHEET

  A4 = 440 Hz. Every note is in the middle octave, from middle C (C4) to B4.
  Leftover -21.51¢ (-11/12 P) goes to G♯–E♭, which is 21.51¢ narrow.

  FIFTHS AND FOURTHS
  Set A4 to the reference. Then, in this order, tune each pair pure, and raise or
  lower the note shown until it beats at the rate given. The last is only a check.

  From pure  Play     Interval  Is      Beats/s  A minute      Listen at
  tune E4    E4–A4    fourth    pure       0.00         0  1320 Hz (4:3)
  tune B4    E4–B4    fifth     pure       0.00         0   990 Hz (3:2)
  tune F♯4   F♯4–B4   fourth    pure       0.00         0  1485 Hz (4:3)
  tune C♯4   C♯4–F♯4  fourth    pure       0.00         0  1114 Hz (4:3)
  tune G♯4   C♯4–G♯4  fifth     pure       0.00         0   835 Hz (3:2)
  tune D4    D4–A4    fifth     pure       0.00         0   880 Hz (3:2)
  tune G4    D4–G4    fourth    pure       0.00         0  1173 Hz (4:3)
  raise C4   C4–G4    fifth     narrow     0.88        53   783 Hz (3:2)
  tune F4    C4–F4    fourth    pure       0.00         0  1044 Hz (4:3)
  tune B♭4   F4–B♭4   fourth    pure       0.00         0  1392 Hz (4:3)
  tune E♭4   E♭4–B♭4  fifth     pure       0.00         0   928 Hz (3:2)
  check      E♭4–G♯4  fourth    wide      15.47       928  1238 Hz (4:3)

  THIRDS AND SIXTHS, TO CHECK BY

  Third  Play     Interval     Is      Beats/s  A minute      Listen at
  C–E    C4–E4    major third  wide      14.82       889  1305 Hz (5:4)
  G–B    G4–B4    major third  wide      24.44      1467  1956 Hz (5:4)
  D–F♯   D4–F♯4   major third  wide      18.33      1100  1467 Hz (5:4)
  A–C♯   C♯4–A4   minor sixth  narrow    27.50      1650  2228 Hz (8:5)
  E–G♯   E4–G♯4   major third  wide      20.63      1238  1650 Hz (5:4)
  B–E♭   E♭4–B4   minor sixth  narrow     0.00         0  2475 Hz (8:5)
  F♯–B♭  F♯4–B♭4  major third  wide       0.00         0  1856 Hz (5:4)
  C♯–F   C♯4–F4   major third  wide       0.00         0  1392 Hz (5:4)
  G♯–C   C4–G♯4   minor sixth  narrow     0.00         0  2088 Hz (8:5)
  E♭–G   E♭4–G4   major third  wide      17.57      1054  1547 Hz (5:4)
  B♭–D   D4–B♭4   minor sixth  narrow    26.35      1581  2347 Hz (8:5)
  F–A    F4–A4    major third  wide      19.76      1186  1740 Hz (5:4)

  THE TEMPERAMENT
  P is the Pythagorean comma and S the syntonic. Cents are from pure.

  Note      Hz  Fifth  Commas     Cents  Third   Cents
  C4    261.04  C–G    -1/12 P    -1.96  C–E    +19.55
  G4    391.11  G–D    0           0.00  G–B    +21.51
  D4    293.33  D–A    0           0.00  D–F♯   +21.51
  A4    440.00  A–E    0           0.00  A–C♯   +21.51
  E4    330.00  E–B    0           0.00  E–G♯   +21.51
  B4    495.00  B–F♯   0           0.00  B–E♭    +0.00
  F♯4   371.25  F♯–C♯  0           0.00  F♯–B♭   +0.00
  C♯4   278.44  C♯–G♯  0           0.00  C♯–F    +0.00
  G♯4   417.66  G♯–E♭  -11/12 P  -21.51  G♯–C    +0.00
  E♭4   309.38  E♭–B♭  0           0.00  E♭–G   +19.55
  B♭4   464.06  B♭–F   0           0.00  B♭–D   +19.55
  F4    348.05  F–C    0           0.00  F–A    +19.55

  """
