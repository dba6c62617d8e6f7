test parse_size {
  "1B", :floor                      => 1
  "1.5GB", :floor                   => 1_500_000_000
  "2kB", :floor                     => 2_000
  "2KB", :floor                     => 2_000
  "2TB", :floor                     => 2_000_000_000_000
  "2GiB", :floor                    => 2_147_483_648
  "2TiB", :floor                    => 2_199_023_255_552
  "2MiB", :floor                    => 2_097_152
  "1.1KiB", :floor                  => 1126
  "1.1KiB", :ceiling                => 1127
  "0MB", :floor                     => none
  "12", :floor                      => none
  "MB", :floor                      => none
  "-1MB", :floor                    => none
  "1.MB", :floor                    => none
  "1.2.3MB", :floor                 => none
  "99999999TB", :floor              => none
  "0.00000000000000000001B", :floor => none
}

test parse_speed {
  "90MB/s"  => 90_000_000
  "90MB"    => none
  "480Mb/s" => none
}

test parse_time {
  "12.5ms"   => 12_500_000
  "0ms"      => 0
  "0.0001us" => 1
  "12"       => none
}

test parse_rate {
  "25"         => Rate { pictures: 25, seconds: 1 }
  "23.976"     => Rate { pictures: 23976, seconds: 1000 }
  "24000/1001" => Rate { pictures: 24000, seconds: 1001 }
  "0"          => none
  "24/0"       => none
}

test size_text {
  999           => "999B"
  1_000         => "1kB"
  1_250_000     => "1.3MB"
  4_000_000_000 => "4GB"
}

test time_text {
  1             => "1ms"
  999_000_000   => "999ms"
  2_050_000_000 => "2.050s"
}

test timecode {
  Rate { pictures: 25, seconds: 1 }, 93_079   => "01:02:03:04"
  Rate { pictures: 24000, seconds: 1001 }, 47 => "00:00:01:23"
}

fn at_25(text: Str) -> FrameNumber? { parse_timecode(Rate { pictures: 25, seconds: 1 }, text) }

test at_25 {
  "00:00:00:00"                  => 0
  "01:02:03:04"                  => 93_079
  "23:59:59:24"                  => 2_159_999
  "24:00:00:00"                  => 2_160_000
  "22222:13:20:00"               => 2_000_000_000
  "22222:13:20:01"               => none
  "9223372036854775807:00:00:00" => none
  "00:00:00:25"                  => none
  "00:00:60:00"                  => none
  "00:60:00:00"                  => none
  "00:00:00;00"                  => none
  "00:00:00"                     => none
  "00:00:00:00:00"               => none
  "00::00:00"                    => none
  "-1:00:00:00"                  => none
}

test "a timecode reads back as the frame that it was written for" (rate: Rate, frame: FrameNumber) {
  expect parse_timecode(rate, timecode(rate, frame)) == frame
}
