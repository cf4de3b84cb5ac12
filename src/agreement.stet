// The promise that an item agrees with the answer that it links to.
import json { Tree }
import ./evidence { Finding }
import ./selector { Selector, Spot, Turn, inside, value_at }
import ./values { Presence, blames, describe, has_value, identity, presence }

part proofs/agreement

pub table Relation | phrase: Str {
  equal            | "agrees with"
  among            | "is among"
}

// `here` starts from the item, and `there` from the body of the answer that it links to.
pub data Agreement { here: Selector, relation: Relation, there: Selector }

pub fn Agreement.text(self, items: Selector, target_name: Str) -> Text {
  "{@here.text_from(items.text_from("$"))} {@relation.phrase} {@there.text_from(target_name)}"
}

// The places in the bodies that each hold a value for `=`: the items of the last list on its right,
// or else the body itself.
pub fn Agreement.holders(self, take bodies: List<Spot>) -> List<Spot> {
  from bodies

  @there.split_after_lists().0.select_all(bodies)
}

fn Agreement.value_in(self, take holder: Spot) -> Spot {
  from holder

  @there.split_after_lists().1.select_one(holder)
}

// A list that's missing has no items to disagree, but an item that lacks the field does.
fn Agreement.is_comparable(self, holder: Spot) -> Bool {
  holder.is_reached and not is_obstructed(@value_in(holder))
}

// Checks that the item's value equals the one in each of the holders.
pub fn Agreement.check_equal(self, item: Spot, holders: [Spot]) -> List<Finding> {
  // None of the holders is left out.
  claim every holder in holders {
    not holder.is_reached
      or any finding in result { is_fair(finding, @here.select_one(item), @value_in(holder)) }
  }

  claim every holder in holders {
    every way: List<Turn> {
      not @differs(item, holder, way) or result.any(finding => @names(finding, holder))
    }
  }

  claim @is_fair_to_all(result, item, holders)
  claim every all: List<Spot> {
    if @can_stand_in(holders, all) { @is_fair_to_all(result, item, all) }
  }

  here = @here.select_one(item)
  if is_obstructed(here) { return [values.pass_over(here)] }

  holders.map(holder => {
    if not holder.is_reached { return pass_over_in(holder) }
    compare(here, @value_in(holder))
  })
}

// Whether each finding is a fair one about one of the holders, and together they miss nothing: if
// any value differs there's a violation, and if a real one is equal the item isn't passed over.
pub spec fn Agreement.is_fair_to_all(
  self,
  findings: [Finding],
  item: Spot,
  holders: [Spot],
) -> Bool {
  here = @here.select_one(item)
  (every finding in findings {
    finding is :passed_over(_, _) or any holder in holders {
      holder.is_reached and is_fair(finding, here, @value_in(holder))
    }
  })
    and every holder in holders {
      if @is_comparable(holder) and not is_obstructed(here) {
        if are_equal(here.value, @value_in(holder).value) {
          not has_value(here) or findings.any(finding => finding is not :passed_over(_, _))
        } else {
          findings.any(finding => finding is :violated(_, _))
        }
      }
    }
}

// Whether the item and the holder both have something to compare, and aren't alike down this way.
pub spec fn Agreement.differs(self, item: Spot, holder: Spot, way: [Turn]) -> Bool {
  not @here.picks_many()
    and not is_obstructed(@here.select_one(item))
    and @is_comparable(holder)
    and not are_alike(
      value_at(@here.select_one(item).value, way),
      value_at(@value_in(holder).value, way),
    )
}

// Whether the finding is a violation that ends by naming the holder's value, or a place within it,
// and the request whose answer that's in.
pub spec fn Agreement.names(self, finding: Finding, holder: Spot) -> Bool {
  opaque
  finding is :violated(_, problem) and any way: List<Turn> {
    theirs = @value_in(holder).along(way)
    problem.ends_with("{theirs.request()}, {theirs.place} is {describe(theirs.value)}")
  }
}

// Returns one or two holders that give any item the same verdict as all of them would: the first,
// and the first that differs from it. No value can equal both.
pub fn Agreement.stand_ins(self, take bodies: List<Spot>) -> List<Spot> {
  from bodies
  claim 1 <= result.size <= 2 and @can_stand_in(result, @holders(bodies))

  all = @holders(bodies)
  first = all.first_where(holder => @is_comparable(holder)) else return [all[0]]
  first_value = @value_in(first).value
  other = all.first_where(
    holder => @is_comparable(holder)
      and first_difference(first_value, @value_in(holder).value) is not none
  ) else return [first]

  [first, other]
}

// An item of the answer to `request`, and the address that it links to.
pub data Linked { request: Text, item: Spot, address: Text }

// Returns the request and the place of at most two items for each address: the first that has
// something to compare, and the first that differs from it. No value can equal both.
pub fn Agreement.representatives(self, items: [Linked]) -> Set<(Text, Text)> {
  claim @can_represent(result, items)

  var chosen = Set<(Text, Text)>(), firsts = Map<Text, Size>(), seconds = Map<Text, Size>()
  for at, each in items {
    invariant every address, first in firsts { @is_chosen(first, address, chosen, items) }
    invariant every address, second in seconds {
      @is_chosen(second, address, chosen, items)
        and firsts.get(address) is some(first)
        and not are_equal(@value_of(items[first]), @value_of(items[second]))
    }

    invariant every i in 0..at {
      is_obstructed(@here.select_one(items[i].item))
        or seconds.has(items[i].address)
        or firsts.get(items[i].address) is some(first)
          and are_equal(@value_of(items[first]), @value_of(items[i]))
    }

    here = @here.select_one(each.item)
    if is_obstructed(here) or seconds.has(each.address) { continue }

    if firsts.get(each.address) is some(first) {
      if first_difference(@here.select_one(items[first].item).value, here.value) is none {
        continue
      }

      seconds[each.address] = at
    } else {
      firsts[each.address] = at
    }

    chosen.add((each.request, each.item.place))
  }

  prove every each in items {
    every holder: Spot {
      every way: List<Turn> {
        if @differs(each.item, holder, way) {
          firsts.get(each.address) is some(first) and @differs_somewhere(items[first].item, holder)
            or seconds.get(each.address) is some(second)
              and @differs_somewhere(items[second].item, holder)
        }
      }
    }
  } by {
    if firsts.get(each.address) is some(first) {
      differ_alike(self, items[first], each, holder, way)
      if seconds.get(each.address) is some(second) {
        one_differs(self, items[first], items[second], holder)
      }
    }
  }

  chosen
}

// Whether a holder that differs from any item also differs from a chosen one with the same address.
pub spec fn Agreement.can_represent(self, chosen: Set<(Text, Text)>, items: [Linked]) -> Bool {
  every each in items {
    every holder: Spot {
      every way: List<Turn> {
        not @differs(each.item, holder, way) or any other in items {
          other.address == each.address
            and chosen.has((other.request, other.item.place))
            and @differs_somewhere(other.item, holder)
        }
      }
    }
  }
}

spec fn Agreement.differs_somewhere(self, item: Spot, holder: Spot) -> Bool {
  any way: List<Turn> { @differs(item, holder, way) }
}

// Whether these are some of the holders, and a value that equals theirs equals every holder's.
pub spec fn Agreement.can_stand_in(self, few: [Spot], all: [Spot]) -> Bool {
  (every holder in few { all.any(each => identical(each, holder)) })
    and (all.any(each => @is_comparable(each)) == few.any(each => @is_comparable(each)))
    and every value: Tree? {
      if @all_equal(few, value) { @all_equal(all, value) }
    }
}

spec fn Agreement.all_equal(self, holders: [Spot], value: Tree?) -> Bool {
  every holder in holders {
    not @is_comparable(holder) or are_equal(value, @value_in(holder).value)
  }
}

// Whether the finding is the right one for two places that should agree.
pub spec fn is_fair(finding: Finding, here: Spot, there: Spot) -> Bool {
  is_in_the_way = not here.is_reached and here.value is some(ours) and ours is not :null
    or not there.is_reached and there.value is some(theirs) and theirs is not :null
  both_lack = (here.value, there.value) is (none, none) | (some(:null), some(:null))
  match finding {
    :held => has_value(here) and has_value(there) and are_equal(here.value, there.value)
    :passed_over(_, _) => is_in_the_way or both_lack
    :violated(_, _) => not is_in_the_way
      and any way: List<Turn> { names_difference(finding, here.along(way), there.along(way)) }
  }
}

// Two values are equal if they're alike wherever one looks inside them.
spec fn are_equal(ours: Tree?, theirs: Tree?) -> Bool {
  every way: List<Turn> { are_alike(value_at(ours, way), value_at(theirs, way)) }
}

// Whether two values are the same, apart from what's inside them. So absent is only like absent,
// null like null, and an empty value like another of its own type.
spec fn are_alike(ours: Tree?, theirs: Tree?) -> Bool {
  match (ours, theirs) {
    (none, none) | (some(:null), some(:null)) => true
    (some(:list(_)), some(:list(_))) | (some(:object(_)), some(:object(_))) => true
    (some(:bool(a)), some(:bool(b))) => a == b
    (some(:text(a)), some(:text(b))) => a == b
    (some(:number(a)), some(:number(b))) => values.is_same_number(a, b)
    else => false
  }
}

// Whether the two places differ, and the finding names both and says what each has.
spec fn names_difference(finding: Finding, ours: Spot, theirs: Spot) -> Bool {
  not are_alike(ours.value, theirs.value)
    and blames(finding, ours)
    and finding is :violated(_, problem)
    and problem.ends_with("{theirs.request()}, {theirs.place} is {describe(theirs.value)}")
}

fn compare(here: Spot, there: Spot) -> Finding {
  proved require not is_obstructed(here)
  claim is_fair(result, here, there)

  if is_obstructed(there) { return pass_over_in(there) }
  if values.lack_alike(here, there) { return values.pass_over(here) }

  way = first_difference(here.value, there.value) else {
    prove are_alike(value_at(here.value, []), value_at(there.value, []))
    return :held
  }

  theirs = there.along(way)
  values.fault(
    here.along(way),
    ", but in {theirs.request()}, {theirs.place} is {describe(theirs.value)}",
  )
}

// Whether a value of the wrong type is in the way. The body's type reports that.
fn is_obstructed(spot: Spot) -> Bool {
  not spot.is_reached and presence(spot.value) is :empty | :filled
}

fn pass_over_in(spot: Spot) -> Finding {
  :passed_over("{spot.place} in {spot.request()}", values.gap(spot))
}

// Returns the way down to the first place where two values differ.
fn first_difference(ours: read Tree?, theirs: read Tree?) -> List<Turn>? {
  claim match result {
    none => are_equal(ours, theirs)
    some(way) => not are_alike(value_at(ours, way), value_at(theirs, way))
  }

  (some(our_tree), some(their_tree)) = (ours, theirs) else {
    proof equal_by_parts(ours, theirs)
    return if ours is none and theirs is none { none } else { [] }
  }

  match (our_tree, their_tree) {
    (:object(our_fields), :object(their_fields)) => {
      names = our_fields.names + their_fields.names.filter(name => our_tree.get(name) is none)
      for done, name in names {
        invariant every i in 0..done { are_equal(our_tree.get(names[i]), their_tree.get(names[i])) }

        way = first_difference(our_tree.get(name), their_tree.get(name)) else continue
        proof selector.ways_join(ours, [:field(name)], way)
        proof selector.ways_join(theirs, [:field(name)], way)
        return [Turn.field(name)] + way
      }

      prove every name: Text {
        names.has(name) or our_tree.get(name) is none and their_tree.get(name) is none
      }
    }
    (:list(our_items), :list(their_items)) => {
      for at in 0..max(our_items.size, their_items.size) {
        invariant every i in 0..at { are_equal(our_items.get(i), their_items.get(i)) }

        way = first_difference(our_items.get(at), their_items.get(at)) else continue
        proof selector.ways_join(ours, [:item(at)], way)
        proof selector.ways_join(theirs, [:item(at)], way)
        return [Turn.item(at)] + way
      }
    }
    (:null, :null) => {}
    (:bool(a), :bool(b)) if a == b => {}
    (:text(a), :text(b)) if a == b => {}
    (:number(a), :number(b)) if values.is_same_number(a, b) => {}
    else => return []
  }

  proof equal_by_parts(ours, theirs)
  none
}

proof fn equal_by_parts(ours: Tree?, theirs: Tree?) {
  claim if are_alike(ours, theirs)
      and (every turn: Turn {
        inside(ours, turn) is none and inside(theirs, turn) is none
          or are_equal(inside(ours, turn), inside(theirs, turn))
      }) {
    are_equal(ours, theirs)
  }

  if are_alike(ours, theirs)
      and (every turn: Turn {
        inside(ours, turn) is none and inside(theirs, turn) is none
          or are_equal(inside(ours, turn), inside(theirs, turn))
      }) {
    prove every way: List<Turn> { are_alike(value_at(ours, way), value_at(theirs, way)) } by {
      if way.size > 0 {
        selector.ways_join(ours, [way[0]], way[1..])
        selector.ways_join(theirs, [way[0]], way[1..])
      }
    }
  }
}

// What `check_among` looks in. Many items may link to one answer, so it's made once.
pub type Candidates {
  pub readonly address: Str,           // of the answer, or of its listing's first page
  pub readonly is_whole: Bool,         // false if they're from an incomplete listing
  identities: Map<Text, Str> = Map(),  // with the address of the first page that has each
  lacks: Map<Presence, Text> = Map(),  // of the places with no value, the first of each kind
}

// Whether the candidates were made from just these places.
pub spec fn Candidates.are_from(self, spots: [Spot]) -> Bool {
  (every text: Text {
    @identities.has(text) == spots.any(spot => identity(spot) == text)
  })
    and (every spot in spots { has_value(spot) or @lacks.has(presence(spot.value)) })
    and (every kind, words in @lacks {
      spots.any(spot => tells_of_lack(words, kind, spot, @address))
    })
}

// Whether the words name a place that has no value, of this kind, and say what it has instead.
spec fn tells_of_lack(words: Str, kind: Presence, spot: Spot, address: Str) -> Bool {
  not has_value(spot)
    and presence(spot.value) == kind
    and words == "{spot.place_from(address)} is {describe(spot.value)}"
}

pub fn Agreement.candidates(
  self,
  address: Str,
  take bodies: List<Spot>,
  is_whole: Bool,
) -> Candidates {
  from address, bodies
  claim result.are_from(@there.select_all(bodies))
  claim result.address == address and result.is_whole == is_whole

  var found = Candidates { address, is_whole }
  spots = @there.select_all(bodies)
  for done, spot in spots {
    invariant found.are_from(spots[..done])

    if identity(spot) is some(text) {
      _ = found.identities.get_or_insert(text, spot.address)
    } else if not found.lacks.has(presence(spot.value)) {
      found.lacks[presence(spot.value)] = "{spot.place_from(address)} is {describe(spot.value)}"
    }
  }

  found
}

// The address of a page that has a match for the item.
pub fn Agreement.page_with_match(self, item: Spot, candidates: Candidates) -> Str? {
  from candidates

  candidates.identities.get(try identity(@here.select_one(item)))
}

pub fn Agreement.check_among(self, item: Spot, candidates: Candidates) -> Finding {
  claim every spots: List<Spot> {
    if candidates.are_from(spots) {
      is_fair_among(result, @here.select_one(item), spots, candidates.address, candidates.is_whole)
    }
  }

  // The match could be on a page that wasn't seen.
  claim candidates.is_whole or result is not :violated(_, _)

  here = @here.select_one(item)
  if candidates.identities.has(identity(here) else return values.pass_over(here)) { return :held }

  there = @there.text_from("$")
  if not candidates.is_whole {
    return :passed_over("{there} in GET {candidates.address}", :incomplete)
  }

  var reason = ", but in GET {candidates.address}, no {there} is"
  if not candidates.lacks.is_empty() { reason.add(" ({candidates.lacks.values().join(", ")})") }
  values.fault(here, reason)
}

// Whether the finding is the right one for a value that should be at one of these places.
pub spec fn is_fair_among(
  finding: Finding,
  here: Spot,
  spots: [Spot],
  address: Str,
  is_whole: Bool,
) -> Bool {
  is_matched = spots.any(spot => has_value(spot) and identity(spot) == identity(here))
  match finding {
    :held => has_value(here) and is_matched
    :passed_over(_, _) => not has_value(here) or not is_whole and not is_matched
    :violated(_, problem) => has_value(here)
      and not is_matched
      and blames(finding, here)
      // Each kind of lack there is told of, so that an absent, a null and an empty list read
      // differently.
      and every spot in spots {
        has_value(spot) or any words: Text {
          problem.contains(words)
            and spots.any(first => tells_of_lack(words, presence(spot.value), first, address))
        }
      }
  }
}
