// Works out a shop's shipping fees for every country, while naming only a few.
import defaultmap { DefaultMap, KeySet }

table region_of(country: Str) -> Text {
  "DE" or "FR" or "NO" => "Europe"
  "AU" or "NZ"         => "Oceania"
  else                 => "elsewhere"
}

fn main() {
  var fees = DefaultMap<Text, Int>.of(10, [("DE", 0), ("FR", 4), ("AU", 25), ("NZ", 30)])
  customs = DefaultMap<Text, Int>.of(2, [("DE", 0), ("FR", 0), ("NO", 8)])

  totals = fees.combine(customs, (fee, duty) => fee + duty)
  Console.print("Norway pays {totals.get("NO")}, and Peru pays {totals.get("PE")}")

  served = KeySet<Text>.everything_except(["AQ"])
  cheap = totals.keys_where(total => total <= 15)
  Console.print("Served and cheap: {served.intersection(cheap)}")
  Console.print("Served and costly: {served.difference(cheap)}")

  // Only exceptions count in a group, apart from the keys that are included.
  highest = fees.regroup(region_of, max, including: ["NO"])
  Console.print("Highest fee by region: {highest}")

  fees.set_default(4)
  Console.print("After a price cut: {fees}")
}
