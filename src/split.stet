// How a player divides one enclosure among its actions. A plan has a split for each enclosure.
import big { Integer }
import ./ratio { Ratio, is_quotient }

// An action's share is its part over the total, so the shares add up to exactly 1.
pub type Split { pub readonly parts: Map<Text, Integer>, pub readonly total: Integer }
  claim @total.value() > 0 and @total.value() == @parts.values().sum(part => part.value())
  claim every _, part in @parts { part.value() >= 0 }

pub fn Split.new(take parts: Map<Text, Integer>) -> Split {
  require parts.all((_, part) => not part.negative) and parts.any((_, part) => not part.is_zero())
  claim identical(result.parts, parts)

  var total = Integer.from_int(0)
  for part in parts.values() { total = total.add(part) }
  Split { parts, total }
}

pub fn Split.all_to(action: Text) -> Split {
  claim every taken, _ in result.parts { taken == action }

  var parts = Map<Text, Integer>()
  parts[action] = Integer.from_int(1)
  Split.new(parts)
}

pub fn Split.share(self, action: Str) -> Ratio {
  claim is_quotient(result, @parts.get(action)?.value() else 0, @total.value())

  Ratio.new(@parts.get(action) else Integer.from_int(0), @total)
}
