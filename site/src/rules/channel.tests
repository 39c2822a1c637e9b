test zone_label {
  "Zone", "FIRE"      => "Zone FIRE"
  "Zone", "2"         => "Zone 2"
  "Zone", "Zone 2"    => "Zone 2"
  "zone", "Zone 2"    => "Zone 2"
  "Zone", "zONE b"    => "zONE b"
  "Zone", "ZONE-B"    => "ZONE-B"
  "Zone", "Zone"      => "Zone"
  "Zone", "Zone2"     => "Zone Zone2"
  "Zone", "Zoned Out" => "Zone Zoned Out"
  "zone", "Hot Zone"  => "zone Hot Zone"
}
