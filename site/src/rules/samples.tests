// The lines and lists that several tests use.

// Each has a name, RX, RX tone, TX and any TX tone, but no slot, zone or lock.
pub const crew = "CREW,163.7125,,163.7125"
pub const mayday = "MAYDAY,153.83,,153.83"
pub const guard = "GUARD,168.625,,168.625,110.9"
pub const tac_1 = "TAC 1,168.05,,168.05"
pub const tac_2 = "TAC 2,168.2,,168.2"
pub const tac_3 = "TAC 3,168.6,,168.6"

// CMD opens Bald Peak but not Owl Ridge, and DIR is its talkaround.
pub const cmd = "CMD,170.975,,168.7,110.9"
pub const dir = "DIR,170.975,,170.975"
pub const peak = "Bald Peak,168.7,110.9,170.975,,repeater"
pub const owl = "Owl Ridge,168.7,123.0,170.975,,repeater"

// Headings, each named for the columns that come before a line's own.
pub const slot_head = "Slot,Name,RX,RX tone,TX,TX tone,Kind"
pub const zone_head = "Zone,Name,RX,RX tone,TX,TX tone,Kind"
pub const zone_slot_head = "Zone,Slot,Name,RX,RX tone,TX,TX tone,Kind"

// A visitors' list whose emergency channel isn't in zone FIRE, and a host's list to go with it.
pub const coast_and_fire = """
  {zone_slot_head}
  COAST,1,{crew}
  COAST,2,{tac_1}
  COAST,4,{guard},locked
  FIRE,1,{tac_2}
  """

pub const tacs_and_guard = "{tac_1}\n{tac_2}\nAIR {guard},locked"

// The same host's channels in two zones, which both have AIR GUARD.
pub const zoned_host = """
  {zone_slot_head}
  1,1,{tac_1}
  1,16,AIR {guard}
  2,1,{tac_2}
  2,16,AIR {guard},locked
  """

// A visitors' list whose second slot is locked, and a host's channel that can't hear their first.
pub const a_and_sos = "A, 155, , 155\nSOS, 153, , 153, , locked"
pub const toned_b = "B, 155, 100, 155, 100"
