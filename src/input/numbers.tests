test "every score reads back" (score: Score) { expect parse_score("{score}") == score }

test parse_score {
  "123456.1234567890121"     => 123456.123456789012
  "1.234561234567890129e+05" => 123456.123456789013
  "0.6999999999999999"       => 0.7
  "-0.1234567890125"         => -0.123456789012
  "0.1234567890135"          => 0.123456789014
  "0.12345678901250000001"   => 0.123456789013
  "5e-13"                    => 0
  "6e-13"                    => 0.000000000001
  "9e-14"                    => 0
  "1e-99999"                 => 0
  "0e99999"                  => 0
  "25e00001"                 => 250
  "1e99999"                  => none
  "1000000.0000000000004"    => 1_000_000
  "1000000.0000000000006"    => none
  "inf"                      => none
}

test "further digits round a score to the nearest" (score: Score, thousandths: u16) {
  extra = Int(thousandths) % 1000
  is_up = extra > 500 or (extra == 500 and score.units % 2 != 0)
  units = score.units + if not is_up { 0 } else if score < 0 { -1 } else { 1 }
  expect parse_score("{score}{extra.zero_pad(3)}") == Score.of(Total.units(units))
}
