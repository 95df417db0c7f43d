test format_of {
  [0xfe, 0xff, 0, 'a']             => :encoded("UTF-16")
  ['P', 'K', 3, 4, 10, 0]          => :encoded("zip")
  [0x28, 0xb5, 0x2f, 0xfd, 4]      => :encoded("zstd")
  [0xfd, '7', 'z', 'X', 'Z', 0, 0] => :encoded("xz")
  ['7', 'z', 0xbc, 0xaf, 0x27]     => :encoded("7z")
  "BZh91AY&SY"                     => :encoded("bzip2")
  "BZh11AY&SY"                     => :encoded("bzip2")
  "PKI renewed"                    => none
  "\0\0\0\0\0\0\0\0\0\0\0\0booted" => none
  "ls\0-l\0a\0b\0c\0/tmp\0"        => none
}
