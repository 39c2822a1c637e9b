// A made-up incident, with one of each kind of trouble in it.

pub const incident = "Granite Creek Fire"
pub const host_name = "Pine Valley Fire"
pub const visitor_name = "Coast Strike Team"

pub const host_list = """
  Name,       RX,       RX tone, TX,       TX tone, Kind,     Use
  COMMAND,    170.9750, ,        168.7000, 110.9,   ,         Incident command
  CMD NORTH,  170.4500, 103.5,   168.1000, 123.0,   ,         North flank command
  TAC 1,      168.0500, ,        168.0500, ,        ,         Division A
  TAC 2,      168.2000, ,        168.2000, ,        ,         Division B
  TAC 3,      168.6000, 131.8,   168.6000, 131.8,   ,         Division C
  VFIRE21,    154.2800, 156.7,   154.2800, 156.7,   ,         Structure group
  AIR-GROUND, 166.6125, ,        166.6125, ,        ,         Water drops
  WATER,      159.2250, ,        159.2250, ,        ,         Tender shuttle
  STAGING,    163.1000, ,        163.1000, ,        ,         Check-in
  MEDICAL,    155.3400, 156.7,   155.3400, 156.7,   locked,   Medevac
  AIR GUARD,  168.6250, ,        168.6250, 110.9,   locked,   Aircraft emergency
  Bald Peak,  168.7000, 110.9,   170.9750, ,        repeater
  Owl Ridge,  168.1000, 123.0,   170.4500, 103.5,   repeater
  """

pub const visitor_list = """
  Name,         RX,       RX tone, TX,       TX tone, Kind,   Use
  COAST DISP,   154.4150, 136.5,   153.8900, 136.5,   ,       Home dispatch
  CREW NET,     163.7125, ,        163.7125, ,        ,       Within the team
  FED CMD 1,    170.9750, ,        168.7000, 110.9
  FED CMD 2,    170.4500, ,        168.1000, 100.0
  TAC 1,        168.0500, ,        168.0500
  TAC 2,        154.2650, ,        154.2650
  TAC 3,        168.2000, ,        168.2000
  WHITE 1,      154.2800, ,        154.2800
  AIR GROUND,   166.6100, ,        166.6100
  TENDERS,      159.2250, D023,    159.2250, D023
  HARBOR,       156.8500, ,        156.8500, ,        ,       Fireboats
  WEATHER,      162.5500, ,        ,         ,        ,       Forecasts
  COAST MAYDAY, 153.8300, ,        153.8300, ,        locked, Team emergency
  AIR GUARD,    168.6250, ,        168.6250, 110.9,   locked
  """
