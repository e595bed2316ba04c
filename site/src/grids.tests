test count_rows {
  ""                           => 0
  "372\t849\t517"              => 1
  "1\t372\r\n\r\n2\t849\r\n"   => 2
  "Ann\t372\nBo\t849"          => 0
  "372\t\n\t849\n\t\t"         => 0
  "372 849\n517,263"           => 0
  "Ann\t372 849\n517 263\t"    => 2
  "1\t3.14\n2\t1234567\n3\t-5" => 0
}

expect count_rows("1\t2\n".repeat(1200) + "3\t".repeat(1200)) == 1201
