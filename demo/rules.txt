options sport, leather, heated, sunroof, tow, red, blue

family seats {
  sport and leather => 2 SEAT-SPORT, 8 BOLT-M10
  leather           => 2 SEAT-LEATHER, 8 BOLT-M10
  not sport         => 2 SEAT-CLOTH, 8 BOLT-M10  # Nothing covers sport seats in cloth.
}

family roof {
  sunroof => 1 ROOF-GLASS
  else    => 1 ROOF-STEEL
}

family alternator {
  tow or (heated and sunroof) => 1 ALT-180A
  else                        => 1 ALT-120A
}

family hitch {
  tow  => 1 HITCH, 4 BOLT-M10
  else => nothing
}
