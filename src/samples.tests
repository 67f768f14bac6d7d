// What tests write their records with. src/model.tests has its own, since it shares nothing.

pub const bundles_header =
  "bundle,style,size,panel,side,first_layer,last_layer,shade,pieces,spare\n"

pub const shades_header = "shade,approved_with\n"
pub const holds_header = "shade,approved_with,hold\n"
