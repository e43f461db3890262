test role_of {
  "Timestamp"                      => :time
  "DateTime"                       => :time
  "Date"                           => :date
  "Dyp"                            => :depth
  "Metning"                        => :reading(:oxygen)
  "Saturation"                     => :reading(:oxygen)
  "O₂ %"                           => :reading(:oxygen)
  "Oxygen ppm"                     => :oxygen_in_other_unit
  "Oxygen mg"                      => :oxygen_in_other_unit
  "O2 [uM]"                        => :oxygen_in_other_unit
  "O2 µM"                          => :oxygen_in_other_unit
  "pO2 (hPa)"                      => :oxygen_in_other_unit
  "O2 minimum"                     => :reading(:oxygen)
  "Lufttemperatur"                 => :other_temperature
  "Temp, pair 2"                   => :reading(:temperature)
  "O2 % air sat., temp. corrected" => :reading(:oxygen)
  "2.5m_DO (%)"                    => :reading(:oxygen)
  "5m DO mg/L"                     => :oxygen_in_other_unit
  "5m ODO"                         => :reading(:oxygen)
  "ODO mg/L"                       => :oxygen_in_other_unit
  "ODO temp"                       => :other_temperature
  "Odometer"                       => :other
  "5m Door"                        => :other
  "To do"                          => :other
  "Totalgassmetning"               => :lookalike
  "DissolvedGas saturation"        => :lookalike
  "N2metning"                      => :lookalike
  "Oksygengrense mg/L"             => :lookalike
  "Oksygen Langasund"              => :reading(:oxygen)
  "Oxygen2 5m"                     => :reading(:oxygen)
  "O2 N 2 m"                       => :reading(:oxygen)
  "Battery (V)"                    => :other
  "Cage_ID"                        => :pen
  "Pen 2"                          => :other
  "Pen depth"                      => :other
  "Open"                           => :other
  "Door"                           => :other
}
