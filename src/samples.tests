// What tests write their records with. src/model.tests has its own, since it shares nothing.
import ./records { Records }
import ./salvage { Source }
import ./sheets
import ./withdrawals { Listing }

pub const bundles_header =
  "bundle,style,size,panel,side,first_layer,last_layer,shade,pieces,spare\n"

pub const shades_header = "shade,approved_with\n"
pub const holds_header = "shade,approved_with,hold\n"

// `rows` are those of bundles.csv, without its header or its last line break.
pub fn records_of(rows: Str, shades_csv: Str = shades_header) -> Records {
  sheets.parse("{bundles_header}{rows}\n", shades_csv).records
}

// What can be read of two files that are finished.
pub fn salvaged(bundles_csv: Str, shades_csv: Str) -> Listing {
  salvage.listing_in(Source { text: bundles_csv }, Source { text: shades_csv })
}
