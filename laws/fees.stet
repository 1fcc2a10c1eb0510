// Harms that must never happen, in a user's words. No other law has Text keys, so these also get
// the methods that they call proved for those.
part of proved

// Nobody ends up paying more than the cap, or more than they did before.
pub fn cap_fees(edit fees: DefaultMap<Text, Int>, cap: Int) {
  claim every name: Text { fees.get(name) == min((old fees).get(name), cap) }

  fees.set_all(fees.keys_where(fee => fee > cap), cap)
}

// A review that spares the charities never changes one's fee, even if that's the standard fee.
// The claim is a case of update_any_keys_by_any_rule's, but only this gets update_all proved for
// Text keys.
pub fn review_all_but_charities(
  edit fees: DefaultMap<Text, Int>,
  charities: [Text],
  rule: Amounts,
) {
  claim every name in charities { fees.get(name) == (old fees).get(name) }

  fees.update_all(KeySet.everything_except(charities), fee => rule.get(fee))
}

// Nobody who's banned gets in, even if everyone was invited.
pub proof fn a_ban_always_holds(invited: KeySet<Text>, staff: KeySet<Text>, banned: KeySet<Text>) {
  claim invited.union(staff).difference(banned).is_disjoint_from(banned)
}
