type Amount = Int where 0 <= it <= 6

test "it finds what a plain search does, in every range" (
  slots: List<(Amount, Bool)>,
  least: Amount,
) {
  var tree = MaxTree(slots.map(((amount, _)) => Int(amount)))
  for at, (_, is_zeroed) in slots {
    if is_zeroed { tree.set_to_zero(at) }
  }

  amounts = slots.map(((amount, is_zeroed)) => if is_zeroed { 0 } else { Int(amount) })
  for end in 0..=amounts.size {
    for start in 0..=end {
      expect tree.find(start, end, least)
        == amounts[start..end].find_where(amount => amount >= least).map(at => start + at)
    }
  }
}
