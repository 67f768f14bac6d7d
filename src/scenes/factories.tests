// The records that scenes start from.
import ../samples { bundles_header, holds_header, shades_header }
import ./helpers { with_server }

// ## A few tees

pub const tee_bundles = """
  {bundles_header.trim()}
  1,tee,m,body,,1,20,a,20,
  2,tee,m,sleeve,left,1,20,a,19,
  3,tee,m,sleeve,right,1,20,a,20,

  """

pub const tee_shades = "{shades_header}a,b\n"

// Its shade isn't approved with the others'.
pub const new_sleeve = "4,tee,m,sleeve,right,1,20,c,20,\n"

// Bundle 5 goes with the sleeves because shades a and b are approved, and 6 is a spare for it.
pub const mixed_bundles = "{tee_bundles}5,tee,m,collar,,1,20,b,20,\n6,tee,m,collar,,,,b,9,yes\n"

pub fn with_tees(scene: fn()) { with_server(tee_bundles, tee_shades, scene) }

// ## The records in example/

pub const example_bundles = """
  {bundles_header.trim()}
  1001,RUN-TEE,M,body,,1,20,NAVY-A,20,no
  1002,RUN-TEE,M,sleeve,left,1,20,NAVY-B,20,no
  1003,RUN-TEE,M,sleeve,right,1,20,NAVY-B,20,no
  1004,RUN-TEE,M,collar,,1,20,NAVY-A,20,no
  1014,RUN-TEE,M,collar,,1,20,NAVY-C,20,no
  1101,RUN-TEE,L,body,,1,20,NAVY-A,20,no
  1102,RUN-TEE,L,sleeve,left,1,20,NAVY-C,20,no
  1103,RUN-TEE,L,sleeve,right,1,20,NAVY-C,20,no
  1104,RUN-TEE,L,collar,,1,20,NAVY-A,20,no
  8101,RUN-TEE,L,sleeve,left,,,NAVY-B,22,yes
  8102,RUN-TEE,L,sleeve,right,,,NAVY-B,20,yes
  9001,RUN-TEE,M,collar,,,,NAVY-B,25,yes
  9002,RUN-TEE,M,collar,,,,NAVY-A,4,yes
  9003,RUN-TEE,M,sleeve,left,,,NAVY-A,3,yes

  """

pub const collar_row = "1004,RUN-TEE,M,collar,,1,20,NAVY-A,20,no\n"

pub const example_shades = "{shades_header}NAVY-A,NAVY-B\nNAVY-B,NAVY-C\n"

// The same approvals, with a column for holds.
pub const navy_shades = "{holds_header}NAVY-A,NAVY-B,\nNAVY-B,NAVY-C,\n"
pub const navy_c_held = "{navy_shades}NAVY-C,,yes\n"

// Both of these sleeves are NAVY-C, so the reply shows whether that's on hold.
pub const check_sleeves = "CHECK #a 1102 1103"
pub const sleeves_held = "STOP #a bundle=1103 reason=on_hold spares=none\n"
pub const sleeves_free = "GO #a garments=20\n"

pub fn with_example(shades: Str = example_shades, scene: fn()) {
  with_server(example_bundles, shades, scene)
}
