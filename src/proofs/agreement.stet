// Why two items can stand for all of those that link to one answer.
part of agreement

spec fn Agreement.value_of(self, linked: Linked) -> Tree? { @here.select_one(linked.item).value }

spec fn Agreement.is_chosen(
  self,
  at: Int,
  address: Text,
  chosen: Set<(Text, Text)>,
  items: [Linked],
) -> Bool {
  0 <= at < items.size
    and items[at].address == address
    and chosen.has((items[at].request, items[at].item.place))
    and not is_obstructed(@here.select_one(items[at].item))
}

// What differs from an item differs from any that equals it.
proof fn differ_alike(
  agreement: Agreement,
  first: Linked,
  other: Linked,
  holder: Spot,
  way: List<Turn>,
) {
  claim if agreement.differs(other.item, holder, way)
      and not is_obstructed(agreement.here.select_one(first.item))
      and are_equal(agreement.value_of(first), agreement.value_of(other)) {
    agreement.differs(first.item, holder, way)
  }
}

// No value equals both of two items that differ.
proof fn one_differs(agreement: Agreement, first: Linked, second: Linked, holder: Spot) {
  claim if not agreement.here.picks_many()
      and agreement.is_comparable(holder)
      and not is_obstructed(agreement.here.select_one(first.item))
      and not is_obstructed(agreement.here.select_one(second.item))
      and not are_equal(agreement.value_of(first), agreement.value_of(second)) {
    agreement.differs_somewhere(first.item, holder)
      or agreement.differs_somewhere(second.item, holder)
  }
}
