test format_time {
  0      => "0:00.00"
  1      => "0:00.07"
  857    => "0:59.99"
  858    => "1:00.06"
  90_000 => "105:00.00"
}

test format_split {
  10   => "+0:00.70"
  -10  => "-0:00.70"
  0    => "+0:00.00"
  -858 => "-1:00.06"
}
