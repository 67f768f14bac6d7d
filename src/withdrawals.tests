import ./samples { bundles_header, holds_header, records_of, salvaged, shades_header }

fn listing_of(records: Records) -> Listing {
  Listing { shade_rules: records.shade_rules, bundles: records.bundles }
}

test "an approval stays only if it's still listed, either way round" {
  records = records_of("", "{shades_header}a,b\na,c\n")
  kept = apply(records, listing_of(records_of("", "{shades_header}b,a\nb,c\n")))
  expect kept.shade_rules.allows("a", "b")
  expect not kept.shade_rules.allows("a", "c") and not kept.shade_rules.allows("b", "c")
}

test "a bundle can shrink or go, but can't grow, change or appear" {
  (row, remainder) = each(
    ("1,tee,m,back,,1,20,a,20,yes", "1,tee,m,back,,1,20,a,20,yes"),
    ("1,tee,m,back,,1,20,a,5,no", "1,tee,m,back,,1,20,a,5,no"),
    ("1,tee,m,back,,1,20,a,21,yes", "1,tee,m,back,,1,20,a,20,yes"),
    ("1,tee,m,back,,1,20,b,20,yes", ""),
    ("2,tee,m,back,,1,20,a,20,yes", ""),
  )
  kept = apply(records_of("1,tee,m,back,,1,20,a,20,yes"), listing_of(records_of(row)))
  expect kept.bundles == records_of(remainder).bundles
}

test "a bundle with no row stays while the file is being written, but a disputed one doesn't" {
  records = records_of("1,tee,m,back,,1,20,a,20,\n2,tee,m,front,,1,20,a,20,")
  listing = Listing {
    ..listing_of(records_of("2,tee,m,front,,1,20,a,20,")),
    disputed: Set.of([Number(2)]),
    may_get_more_bundles: true,
  }

  expect apply(records, listing).bundles.keys() == [1]
}

test "every bundle stays if bundles.csv has no row that can be read" {
  row = "1,tee,m,back,,1,20,a,20,"
  records = records_of(row)
  bundles_csv = each(
    "",
    "{row}\n",
    bundles_header,
    "{bundles_header}oops\n",
    "{bundles_header.trim()},side\n{row},\n",
  )
  expect apply(records, salvaged(bundles_csv, "")).bundles == records.bundles
}

test "wherever bundles.csv is cut off after its first row, just the bundles past the cut go" {
  rows = ["1,tee,m,back,,1,20,a,20,", "2,tee,m,front,,1,20,a,20,", "3,tee,m,hood,,1,20,a,20,"]
  records = records_of(rows.join("\n"))
  whole = "{bundles_header}{rows.join("\r\n")}\r\n"
  for size in bundles_header.size + rows[0].size..=whole.size {
    copied = whole[..size]
    expect apply(records, salvaged(copied, "")).bundles
      == records_of(rows.filter(row => copied.contains(row)).join("\n")).bundles
  }
}

test "a hold counts if it's old or new, and leaves the shade's approvals alone" {
  records = records_of("", "{holds_header}a,b,\na,,yes\n")
  kept = apply(records, salvaged(bundles_header, "{holds_header}a,b,\noops\nc,,yes\n")).shade_rules
  expect kept.is_on_hold("a") and kept.is_on_hold("c") and not kept.is_on_hold("b")
  expect kept.allows("a", "b")
}
