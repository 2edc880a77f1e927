test parse_reference {
  "bk-100 a"                => "BK100A"
  " b\u{a0}k\u{2011}1\t"    => "BK1"
  "7"                       => "7"
  "abcde-fghij-klmno-pqrst" => "ABCDEFGHIJKLMNOPQRST"
  "ABCDEFGHIJKLMNOPQRSTU"   => none
  ""                        => none
  "--"                      => none
  "BK/2"                    => none
  "BÖ1"                     => none
}
