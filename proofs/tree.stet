// What holds a tree together, and the lemmas about that.
part of tree

// A tree is valid if it's laid out properly and knows its current leaf's span.
spec fn Tree.is_laid_out(self) -> Bool {
  @is_chained()
    and @has_valid_twigs()
    and @has(@current)
    and not @links[@current.twig].twig.is_sealed()
    and (@front.entries.size == 0
      or (@first_place() != @current and @links[@first_twig].twig.held(0).size == 0))
}

spec fn Tree.has_valid_twigs(self) -> Bool {
  every link in @links { link.twig.is_spent() or link.twig.is_valid() }
}

// The twigs' spans follow one another without a gap or an overlap, and the links and the index
// agree with them.
spec fn Tree.is_chained(self) -> Bool {
  opaque

  claim if result { @is_live(@first_twig) and @is_live(@last_twig) }

  @is_live(@first_twig)
    and @links[@first_twig].previous is none
    and @is_live(@last_twig)
    and @links[@last_twig].next is none
    and @index.is_valid()
    and (every id: TwigId {
      if @is_live(id) { @leads_on(id) and @leads_back(id) }
    })
    and (every a: TwigId {
      every b: TwigId {
        if a != b and @is_live(a) and @is_live(b) {
          @span_of(a).is_before(@span_of(b)) or @span_of(b).is_before(@span_of(a))
        }
      }
    })
    and (every ceiling: K {
      if @index.listed(ceiling) is some(id) { @is_live(id) and @span_of(id).ceiling == ceiling }
    })
    and @has_sound_vacancies()
}

spec fn Tree.has_sound_vacancies(self) -> Bool {
  every i, id in @vacant {
    Int(id) < @links.size and not @is_live(id) and every j in 0..i { @vacant[j] != id }
  }
}

spec fn Tree.leads_on(self, id: TwigId) -> Bool {
  require @is_live(id)

  span = @span_of(id)
  span.is_proper()
    and if @links[id].next is some(next) {
      @is_live(next)
        and @links[next].previous == id
        and @span_of(next).floor == span.ceiling
        and span.ceiling is some(ceiling)
        and @index.listed(ceiling) == id
    } else {
      id == @last_twig and span.ceiling is none
    }
}

spec fn Tree.leads_back(self, id: TwigId) -> Bool {
  require @is_live(id)

  if @links[id].previous is some(previous) {
    @is_live(previous) and @links[previous].next == id
  } else {
    id == @first_twig and @span_of(id).floor is none
  }
}

spec fn Tree.is_live(self, id: TwigId) -> Bool {
  Int(id) < @links.size and not @links[id].twig.is_spent()
}

spec fn Tree.span_of(self, id: TwigId) -> Span<K> {
  if Int(id) < @links.size { @links[id].twig.span } else { Span {} }
}

spec fn Tree.first_place(self) -> Place { Place { twig: @first_twig, at: 0 } }

spec fn Tree.rising_at(self, place: Place) -> [Entry<K, V>] {
  require Int(place.twig) < @links.size

  if place == @current { @behind.entries } else { @links[place.twig].twig.held(place.at) }
}

spec fn Tree.reversed_at(self, place: Place) -> [Entry<K, V>] {
  if place == @current { return @ahead.entries }
  if place == @first_place() { @front.entries } else { [] }
}

spec fn Tree.twig_for(self, point: K?) -> TwigId {
  if point is some(key) { @index.twig_for(key) else @last_twig } else { @last_twig }
}

// It differs from another tree only inside its twigs, and in which leaves are current or reversed.
spec fn Tree.has_chain_of(self, was: Tree<K, V>) -> Bool {
  @links.size == was.links.size
    and identical(@index, was.index)
    and @vacant == was.vacant
    and @first_twig == was.first_twig
    and @last_twig == was.last_twig
    and every i, link in @links {
      other = was.links[i]
      link.previous == other.previous
        and link.next == other.next
        and link.twig.span == other.twig.span
        and link.twig.is_spent() == other.twig.is_spent()
    }
}

// Its twigs have the same boundaries too.
spec fn Tree.has_spans_of(self, was: Tree<K, V>) -> Bool {
  @has_chain_of(was) and every i, link in @links { link.twig.has_spans_of(was.links[i].twig) }
}

proof fn Tree.keeps_chain(self, was: Tree<K, V>) {
  require was.is_chained() and @has_chain_of(was)

  claim @is_chained()

  prove every id: TwigId {
    @is_live(id) == was.is_live(id) and @span_of(id) == was.span_of(id)
  }
}

proof fn Tree.keeps_spans(self, was: Tree<K, V>) {
  require was.is_chained() and @has_spans_of(was)

  claim @is_chained()
  claim every point: K? { @place_for(point) == was.place_for(point) }
  claim every place: Place {
    @has(place) == was.has(place) and @leaf_at(place).span == was.leaf_at(place).span
  }

  @keeps_chain(was)
}

// Its twigs are valid and have the same spans as another tree's, and it stores its current leaf
// and its front properly.
spec fn Tree.has_layout_of(self, was: Tree<K, V>) -> Bool {
  was.is_valid()
    and @has_spans_of(was)
    and @has_valid_twigs()
    and was.has(@current)
    and not @links[@current.twig].twig.is_sealed()
    and @current_span == @links[@current.twig].twig.span_at(@current.at)
    and (@front.entries.size == 0
      or (@first_place() != @current and @links[@first_twig].twig.held(0).size == 0))
}

spec fn Tree.entries_at(self, place: Place) -> [Entry<K, V>] {
  if Int(place.twig) < @links.size {
    @rising_at(place) + @reversed_at(place).reversed()
  } else {
    []
  }
}

proof fn Tree.restows(self, was: Tree<K, V>) {
  require @has_layout_of(was)
  require every place: Place {
    if was.has(place) { identical(@entries_at(place), was.entries_at(place)) }
  }

  claim @has_places_of(was)

  @keeps_spans(was)
}

proof fn Tree.changes_entries(self, was: Tree<K, V>, changed: Place) {
  require @has_layout_of(was) and @current == was.current
  require every place: Place {
    if was.has(place) and place != changed { identical(@entries_at(place), was.entries_at(place)) }
  }

  claim @has_entries(was, changed, @entries_at(changed))

  @keeps_spans(was)
}

// The list that `open` lends has all of the leaf's entries.
pub proof fn Tree.opens(self, was: Tree<K, V>, place: Place) {
  require @is_restowed(was) and @is_straight(place)

  claim identical(@leaf(place).entries, was.leaf_at(place).entries)
}

// An edit of that list changes just that leaf.
pub proof fn Tree.edits_leaf(self, was: Tree<K, V>, opened: Tree<K, V>, place: Place) {
  require was.is_valid() and opened.is_restowed(was)
  require opened.is_straight(place) and @is_edit_of(opened, place)

  claim @is_straight(place) and @has_entries(was, place, @leaf(place).entries)
  claim identical(@leaf_at(place).entries, @leaf(place).entries)
  claim place == @current or @has_gap_of(opened)

  if place != @current {
    @links[place.twig].twig.edits_leaf(opened.links[place.twig].twig, place.at)
  }

  @changes_entries(opened, place)
  prove identical(@entries_at(place), @leaf(place).entries)
}

proof fn Tree.is_linked(self, id: TwigId) {
  require @is_chained() and @is_live(id)

  claim @leads_on(id) and @leads_back(id)
  claim @links[id].previous is some(previous) and @leads_on(previous) or @links[id].previous is none
  claim (@span_of(id).floor is none) == (id == @first_twig)
  claim (@span_of(id).ceiling is none) == (id == @last_twig)
}

proof fn Tree.twigs_are_apart(self, a: TwigId, b: TwigId) {
  require @is_chained() and @is_live(a) and @is_live(b)

  claim a == b or @span_of(a).is_before(@span_of(b)) or @span_of(b).is_before(@span_of(a))
}

proof fn Tree.finds_twig(self, point: K?) {
  require @is_chained()

  claim @is_live(@twig_for(point)) and @span_of(@twig_for(point)).reaches(point)

  if point is some(key) { @index.twig_for_is_least(key) }
}

// Every key belongs in some leaf.
pub proof fn Tree.finds_leaf(self, point: K?) {
  about @place_for(point)

  require @is_chained() and @has_valid_twigs()

  claim @has(@place_for(point)) and @leaf_for(point).span.reaches(point)

  @finds_twig(point)
  @links[@twig_for(point)].twig.finds_leaf(point)
}

// No two leaves' spans overlap.
pub proof fn Tree.leaves_are_apart(self, a: Place, b: Place) {
  require @is_chained() and @has_valid_twigs() and @has(a) and @has(b)

  claim a == b
    or @leaf_at(a).span.is_before(@leaf_at(b).span)
    or @leaf_at(b).span.is_before(@leaf_at(a).span)

  @links[a.twig].twig.spans_within(a.at)
  @links[b.twig].twig.spans_within(b.at)
}

// So a key belongs in only one leaf, and a leaf can be found by its ceiling.
pub proof fn Tree.is_only_leaf(self, place: Place) {
  require @is_chained() and @has_valid_twigs() and @has(place)

  spec span = @leaf_at(place).span

  claim every point: K? { (@place_for(point) == place) == span.reaches(point) } by {
    @leaves_are_apart(place, @place_for(point))
  }

  claim span.is_proper() and @place_for(span.ceiling) == place
  claim (span.floor is none) == (place == @first_place())

  @links[place.twig].twig.spans_within(place.at)
  @is_linked(place.twig)
}

pub proof fn Tree.finds_by_ceiling(self) {
  require @is_valid()

  claim every place: Place {
    if @has(place) { @place_for(@leaf_at(place).span.ceiling) == place }
  } by {
    @is_only_leaf(place)
  }
}

// A key's leaf is near another exactly when the key is within that one's neighbors' limits.
proof fn Tree.finds_neighbors(self, place: Place, key: K) {
  require @is_valid() and @has(place)

  claim @around(place).covers(key) == @leaf_at(place).span.is_near(@leaf_for(key).span)

  @is_linked(place.twig)
  prove @before(place) == place or @are_neighbors(@before(place), place)
  @is_only_leaf(place)
  @is_only_leaf(@before(place))
  @is_only_leaf(@after(place))
  @leaves_are_apart(place, @place_for(key))
  @leaves_are_apart(@before(place), @place_for(key))
  @leaves_are_apart(@after(place), @place_for(key))
}

pub proof fn Tree.keeps_neighbors(self, was: Tree<K, V>, place: Place, entries: [Entry<K, V>]) {
  require was.is_valid() and was.has(place) and @has_entries(was, place, entries)

  claim @around(place) == was.around(place)

  @is_linked(place.twig)
  was.is_linked(place.twig)
  prove @before(place) == place or @are_neighbors(@before(place), place)
  prove @after(place) == place or @are_neighbors(place, @after(place))
  prove was.before(place) == place or was.are_neighbors(was.before(place), place)
  prove was.after(place) == place or was.are_neighbors(place, was.after(place))
  @is_only_leaf(place)
  was.is_only_leaf(place)
  @is_only_leaf(@before(place))
  @is_only_leaf(was.before(place))
  @is_only_leaf(@after(place))
  @is_only_leaf(was.after(place))
  @leaves_are_apart(@after(place), was.after(place))
}

// A lookup finds the value that the key's leaf has for it, wherever that's stored.
pub proof fn Tree.get_finds(self, key: K) {
  require @is_sound()

  claim identical(@get(key), @value_of(key))

  place = @place_for(key)
  @is_only_leaf(@current)
  @is_only_leaf(@first_place())
  @is_only_leaf(place)
  prove @leaf_at(@current).is_sound()
    and @leaf_at(@first_place()).is_sound()
    and @leaf_at(place).is_sound()
  value_in_both(@rising_at(place), @reversed_at(place).reversed(), key)
  if @front.spans(key) {
    prove @leaf_at(@first_place()).entries[0].key
      <= key
      <= @leaf_at(@first_place()).entries[@front.entries.size - 1].key
    prove place == @first_place()
    @front.get_finds(key)
  } else if @ahead.spans(key) {
    prove @leaf_at(@current).entries[@behind.entries.size].key
      <= key
      <= @leaf_at(@current).entries[@behind.entries.size + @ahead.entries.size - 1].key
    prove place == @current
    prove value_in(@behind.entries, key) is none
    @ahead.get_finds(key)
  } else if place == @current {
    prove value_in(@ahead.rising(), key) is none
    @behind.get_finds(0, @behind.entries.size, key)
  } else {
    prove value_in(@reversed_at(place).reversed(), key) is none
    @finds_twig(key)
    @twigs_are_apart(place.twig, @current.twig)
    prove identical(@value_of(key), value_in(@links[place.twig].twig.held(place.at), key))
    prove not @current_span.covers(key)
    prove @span_of(@current.twig).covers(key) == (place.twig == @current.twig)
    prove place.twig == (@index.twig_for(key) else @last_twig)
    @links[place.twig].twig.get_finds(place.at, key)
    prove @links[place.twig].twig.find(key) == place.at
  }
}

spec fn Tree.is_open(self, id: TwigId) -> Bool { @is_live(id) and not @links[id].twig.is_sealed() }

// It differs from another tree only in which twigs hold its leaves.
spec fn Tree.is_regrouped(self, was: Tree<K, V>) -> Bool {
  @is_valid()
    and @current_span == was.current_span
    and @has_gap_of(was)
    and identical(@front, was.front)
    and every point: K? { identical(@leaf_for(point), was.leaf_for(point)) }
}

// What another tree stored for the leaf at one place, this one stores at another.
spec fn Tree.has_moved(self, was: Tree<K, V>, from: Place, to: Place) -> Bool {
  was.has(from)
    and @has(to)
    and identical(@links[to.twig].twig.view(to.at), was.links[from.twig].twig.view(from.at))
    and (to == @current) == (from == was.current)
    and if to == @current {
      @has_gap_of(was)
    } else {
      identical(@front, was.front)
        and (@front.entries.size == 0 or (to == @first_place()) == (from == was.first_place()))
    }
}

proof fn Tree.moves_leaf(self, was: Tree<K, V>, from: Place, to: Place) {
  require @has_moved(was, from, to)

  claim identical(@leaf_at(to), was.leaf_at(from))
}

// Returns where a leaf is, once those after another in its twig have moved along.
spec fn shifted(place: Place, after: Place, by: Int) -> Place {
  if place.twig == after.twig and place.at > after.at and Size.of(place.at + by) is some(at) {
    Place { ..place, at }
  } else {
    place
  }
}

// It differs from another tree in no twig but these two, which may be the same one.
spec fn Tree.has_twigs_outside(self, was: Tree<K, V>, a: TwigId, b: TwigId) -> Bool {
  was.links.size <= @links.size and every i, link in @links {
    i == Int(a) or i == Int(b) or (i < was.links.size and identical(link.twig, was.links[i].twig))
  }
}

proof fn Tree.moves_boundary(self, was: Tree<K, V>, lower: Place, upper: Place, ceiling: K) {
  spec first = View<K, V> {
    ..was.leaf_at(lower),
    span: Span { ..was.leaf_at(lower).span, ceiling },
  }

  spec second = View<K, V> {
    ..was.leaf_at(upper),
    span: Span { ..was.leaf_at(upper).span, floor: ceiling },
  }

  require was.is_valid() and was.are_neighbors(lower, upper) and upper == was.current
  require @is_chained() and @has_twigs_outside(was, lower.twig, upper.twig)
  require @has_gap_of(was) and identical(@front, was.front) and @first_twig == was.first_twig
  require @has_respanned(was, lower.twig, lower, upper, ceiling)
  require @has_respanned(was, upper.twig, lower, upper, ceiling)
  require @current == upper and @current_span == @links[upper.twig].twig.span_at(upper.at)

  claim @has_new_leaves(was, first, second) and @current_span == second.span

  was.is_only_leaf(lower)
  was.is_only_leaf(upper)
  prove lower != upper
  prove identical(@leaf_at(lower), first) by {
    unfold @leaf_at(lower)
    unfold was.leaf_at(lower)
  }

  prove identical(@leaf_at(upper), second) by {
    unfold @leaf_at(upper)
    unfold was.leaf_at(upper)
  }

  prove @is_valid()
  @is_only_leaf(lower)
  @is_only_leaf(upper)
  prove every point: K? {
    if not first.span.reaches(point) and not second.span.reaches(point) {
      identical(@leaf_for(point), was.leaf_for(point))
    }
  } by {
    @moves_leaf(was, was.place_for(point), was.place_for(point))
    @is_only_leaf(was.place_for(point))
  }
}

// One of its twigs differs from another tree's only in that two leaves now meet at a ceiling.
spec fn Tree.has_respanned(
  self,
  was: Tree<K, V>,
  id: TwigId,
  lower: Place,
  upper: Place,
  ceiling: K,
) -> Bool {
  if not (@is_live(id) and was.is_live(id)) { return false }
  (now, before) = (@links[id].twig, was.links[id].twig)
  now.is_valid()
    and now.count() == before.count()
    and now.is_sealed() == before.is_sealed()
    and every i in 0..now.count() {
      span = before.span_at(i)
      identical(now.held(i), before.held(i))
        and now.span_at(i)
          == if id == lower.twig and i == lower.at {
            Span { ..span, ceiling }
          } else if id == upper.twig and i == upper.at {
            Span { ..span, floor: ceiling }
          } else {
            span
          }
    }
}

proof fn Tree.absorbs_leaf(self, was: Tree<K, V>, lower: Place) {
  spec upper = was.after(lower)
  spec joined = was.leaf_at(lower).joined(was.leaf_at(upper))
  spec now = @links[lower.twig].twig
  spec before = was.links[lower.twig].twig

  require was.is_valid() and was.is_straight(lower) and was.is_straight(upper)
  require upper.twig == lower.twig and upper.at == lower.at + 1 and was.current != lower
  require @has_chain_of(was) and @has_twigs_outside(was, lower.twig, lower.twig)
  require identical(@front, was.front) and identical(@ahead, was.ahead)
  require upper == was.current or identical(@behind, was.behind)
  require now.is_open() and now.count() == before.count() - 1
  require @current == shifted(was.current, lower, -1)
    and @current_span == @links[@current.twig].twig.span_at(@current.at)
  require now.span_at(lower.at)
    == Span { ..before.span_at(upper.at), floor: before.span_at(lower.at).floor }

  require identical(@rising_at(lower), before.held(lower.at) + was.rising_at(upper))
  require every i in 0..lower.at { identical(now.view(i), before.view(i)) }
  require every i in upper.at..now.count() { identical(now.view(i), before.view(i + 1)) }

  claim @has_merged(was, lower, upper)

  @keeps_chain(was)
  prove @is_valid()
  prove identical(@leaf_at(lower), joined)
  @is_only_leaf(lower)
  was.is_only_leaf(lower)
  was.is_only_leaf(upper)
  prove every point: K? {
    if not joined.span.reaches(point) { identical(@leaf_for(point), was.leaf_for(point)) }
  } by {
    @moves_leaf(was, was.place_for(point), shifted(was.place_for(point), lower, -1))
    @is_only_leaf(shifted(was.place_for(point), lower, -1))
  }
}

// Returns where a leaf is, once the first few of a twig's have moved to a lower one.
spec fn after_split(place: Place, id: TwigId, lower: TwigId, count: Size) -> Place {
  if place.twig != id { return place }
  if place.at < count {
    Place { ..place, twig: lower }
  } else {
    Place { ..place, at: place.at - count }
  }
}

proof fn Tree.splits_twig(self, was: Tree<K, V>, id: TwigId, lower: TwigId, count: Size) {
  spec first = @links[lower].twig
  spec second = @links[id].twig
  spec whole = was.links[id].twig

  require was.is_valid() and was.is_open(id) and not was.is_live(lower) and @is_chained()
  require @is_live(lower) and @is_live(id) and @has_twigs_outside(was, lower, id)
  require @has_gap_of(was) and identical(@front, was.front)
  require @first_twig == if id == was.first_twig { lower } else { was.first_twig }
  require @current == after_split(was.current, id, lower, count)
    and @current_span == was.current_span
  require first.is_open() and first.count() == count
  require second.is_open() and second.count() == whole.count() - count
  require every i in 0..count { identical(first.view(i), whole.view(i)) }
  require every i in 0..second.count() { identical(second.view(i), whole.view(count + i)) }

  claim @is_regrouped(was)

  prove @is_valid()
  prove every point: K? { identical(@leaf_for(point), was.leaf_for(point)) } by {
    @moves_leaf(was, was.place_for(point), after_split(was.place_for(point), id, lower, count))
    @is_only_leaf(after_split(was.place_for(point), id, lower, count))
  }
}

proof fn Tree.splits_chain(self, was: Tree<K, V>, id: TwigId, lower: TwigId) {
  require was.is_chained()
    and was.is_live(id)
    and not was.is_live(lower)
    and @is_live(id)
    and @is_live(lower)
  require @span_of(lower).floor == was.span_of(id).floor
    and @span_of(id).ceiling == was.span_of(id).ceiling
  require @span_of(lower).meets(@span_of(id))
    and @span_of(lower).is_proper()
    and @span_of(id).is_proper()
  require @links[lower].previous == was.links[id].previous and @links[lower].next == id
  require @links[id].previous == lower and @links[id].next == was.links[id].next
  require @first_twig == (if id == was.first_twig { lower } else { was.first_twig })
    and @last_twig == was.last_twig
  require every other: TwigId {
    if other != id and other != lower {
      @is_live(other) == was.is_live(other)
        and if @is_live(other) {
          @span_of(other) == was.span_of(other)
            and @links[other].previous == was.links[other].previous
            and @links[other].next
              == if was.links[id].previous == other { some(lower) } else { was.links[other].next }
        }
    }
  }

  require @span_of(lower).ceiling is some(ceiling) and @index.is_changed(was.index, ceiling, lower)
  require @has_sound_vacancies()

  claim @is_chained()

  was.is_linked(id)
  prove every other: TwigId {
    if @is_live(other) { @leads_on(other) and @leads_back(other) }
  } by {
    if other != lower { was.twigs_are_apart(id, other) }
  }

  prove every other: TwigId {
    if was.is_live(other) and other != id {
      was.span_of(id).is_before(was.span_of(other)) or was.span_of(other).is_before(was.span_of(id))
    }
  }
}

proof fn Tree.is_unlisted(self, id: TwigId, key: K) {
  require @is_chained() and @is_live(id) and @span_of(id).parts_at(key)

  claim @index.is_valid() and @index.listed(key) is none

  if @index.listed(key) is some(other) { @twigs_are_apart(id, other) }
}

proof fn Tree.can_raise(self, lower: TwigId, upper: TwigId, higher: K) {
  require @is_chained() and @is_live(upper) and @links[upper].previous == lower
  require @span_of(upper).parts_at(higher)

  claim @span_of(lower).ceiling is some(ceiling) and @index.can_raise(ceiling, higher)

  prove every key: K {
    if @span_of(upper).parts_at(key) { @index.listed(key) is none }
  }
}

proof fn Tree.raises_chain(self, was: Tree<K, V>, lower: TwigId, upper: TwigId, higher: K) {
  require was.is_chained() and was.is_live(upper) and was.links[upper].previous == lower
  require was.span_of(upper).parts_at(higher)
  require was.span_of(lower).ceiling is some(ceiling)
    and @index.is_raised(was.index, ceiling, higher)
  require @links.size == was.links.size
    and @vacant == was.vacant
    and @first_twig == was.first_twig
    and @last_twig == was.last_twig
  require every id: TwigId {
    span = was.span_of(id)
    @is_live(id) == was.is_live(id)
      and if @is_live(id) {
        @links[id].previous == was.links[id].previous
          and @links[id].next == was.links[id].next
          and @span_of(id)
            == if id == lower {
              Span { ..span, ceiling: higher }
            } else if id == upper {
              Span { ..span, floor: higher }
            } else {
              span
            }
      }
  }

  claim @is_chained()

  was.is_linked(upper)
  was.is_linked(lower)
  was.is_unlisted(upper, higher)
  prove every id: TwigId {
    if was.is_live(id) and id != lower and id != upper {
      was.span_of(id).is_before(was.span_of(lower)) or was.span_of(upper).is_before(was.span_of(id))
    }
  }

  prove every id: TwigId {
    if @is_live(id) { @leads_on(id) and @leads_back(id) }
  }
}

// Returns where a leaf is, once a twig's leaves have moved to the start of the next.
spec fn Tree.after_join(self, place: Place, id: TwigId) -> Place {
  link = @links.get(Int(id)) else return place
  next = link.next else return place
  if place.twig == id { return Place { ..place, twig: next } }
  if place.twig == next and Size.of(place.at + link.twig.count()) is some(at) {
    Place { ..place, at }
  } else {
    place
  }
}

proof fn Tree.has_one_next(self, place: Place, next: Place, restowed: Tree<K, V>) {
  require @is_valid() and restowed.has_places_of(self) and @are_neighbors(place, next)

  claim restowed.after(place) == next

  restowed.is_linked(place.twig)
  prove restowed.are_neighbors(place, restowed.after(place))
  restowed.is_only_leaf(next)
  restowed.is_only_leaf(restowed.after(place))
}

proof fn Tree.joins_chain(self, was: Tree<K, V>, id: TwigId, next: TwigId) {
  require was.is_chained() and was.is_live(id) and was.links[id].next == next
  require not @is_live(id) and @is_live(next) and was.is_live(next)
  require @span_of(next) == Span { ..was.span_of(next), floor: was.span_of(id).floor }
  require @links[next].previous == was.links[id].previous
    and @links[next].next == was.links[next].next
  require @first_twig == (if id == was.first_twig { next } else { was.first_twig })
    and @last_twig == was.last_twig
  require every other: TwigId {
    if other != id and other != next {
      @is_live(other) == was.is_live(other)
        and if @is_live(other) {
          @span_of(other) == was.span_of(other)
            and @links[other].previous == was.links[other].previous
            and @links[other].next
              == if was.links[id].previous == other { some(next) } else { was.links[other].next }
        }
    }
  }

  require was.span_of(id).ceiling is some(ceiling) and @index.is_changed(was.index, ceiling, none)
  require @has_sound_vacancies()

  claim @is_chained()

  was.is_linked(id)
  was.is_linked(next)
  prove every other: TwigId {
    if was.is_live(other) and other != id and other != next {
      was.span_of(other).is_before(was.span_of(id))
        or was.span_of(next).is_before(was.span_of(other))
    }
  } by {
    was.is_linked(other)
  }

  prove every other: TwigId {
    if @is_live(other) { @leads_on(other) and @leads_back(other) }
  } by {
    was.is_linked(other)
  }
}

// A sound tree stays sound if one leaf changes the value of a key that it covers.
pub proof fn Tree.stores(self, was: Tree<K, V>, place: Place, key: K, value: V?) {
  require was.is_sound() and was.has(place) and was.leaf_at(place).span.covers(key)
  require @has_entries(was, place, @leaf_at(place).entries)
    and @leaf_at(place).has_stored(was.leaf_at(place), key, value)

  claim @is_sound() and @has_new_leaves(was, @leaf_at(place), @leaf_at(place))
  claim identical(was.leaf_for(key), was.leaf_at(place))
  claim every other: K {
    identical(@value_of(other), if other == key { value } else { was.value_of(other) })
  }

  was.is_only_leaf(place)
}

pub spec fn Tree.has_values_of(self, was: Tree<K, V>) -> Bool {
  @is_sound() and every key: K { identical(@value_of(key), was.value_of(key)) }
}

pub proof fn Tree.restowing_keeps_values(self, was: Tree<K, V>) {
  require was.is_sound() and @has_places_of(was)

  claim @has_values_of(was) and every point: K? { identical(@leaf_for(point), was.leaf_for(point)) }
}

pub proof fn Tree.splitting_keeps_values(self, was: Tree<K, V>, place: Place, count: Int) {
  require was.is_sound() and was.has(place) and 1 <= count < was.leaf_at(place).entries.size
  require @has_new_leaves(was, was.leaf_at(place).lower(count), was.leaf_at(place).upper(count))

  claim @has_values_of(was)

  was.is_only_leaf(place)
  was.leaf_at(place).cuts(count)
}

// Once the current leaf has split, the leaf before it is its lower part.
pub proof fn Tree.steps_back(self, parted: Tree<K, V>, was: Tree<K, V>, count: Int) {
  spec leaf = was.leaf_at(was.current)

  require was.is_valid() and leaf.is_sound() and 1 <= count < leaf.entries.size
  require parted.has_new_leaves(was, leaf.lower(count), leaf.upper(count))
  require parted.current_span == leaf.upper(count).span
  require @has_places_of(parted) and parted.are_neighbors(@current, parted.current)

  claim @has_new_leaves(was, leaf.lower(count), leaf.upper(count))
  claim @current_span == leaf.lower(count).span

  parted.is_only_leaf(@current)
}

pub proof fn Tree.passing_keeps_values(
  self,
  was: Tree<K, V>,
  previous: Place,
  place: Place,
  count: Int,
) {
  require was.is_sound()
    and was.are_neighbors(previous, place)
    and 1 <= count < was.leaf_at(place).entries.size
  require @has_new_leaves(
    was,
    was.leaf_at(previous).joined(was.leaf_at(place).lower(count)),
    was.leaf_at(place).upper(count),
  )

  claim @has_values_of(was)

  was.is_only_leaf(place)
  was.is_only_leaf(previous)
  was.leaf_at(place).cuts(count)
  was.leaf_at(previous).joins(was.leaf_at(place).lower(count))
}

pub proof fn Tree.merging_keeps_values(self, was: Tree<K, V>, lower: Place, upper: Place) {
  require was.is_sound() and was.are_neighbors(lower, upper) and @has_merged(was, lower, upper)

  claim @has_values_of(was)

  was.is_only_leaf(lower)
  was.is_only_leaf(upper)

  // Each key's value comes from whichever of the two leaves covered it.
  was.leaf_at(lower).joins(was.leaf_at(upper))
}

// It differs from another tree in nothing but the value of this key, as after an edit through
// `get`.
pub spec fn Tree.is_revalued(self, was: Tree<K, V>, key: K) -> Bool {
  identical(self, Tree { ..was, behind: @behind, ahead: @ahead, front: @front, links: @links })
    and is_revalued(@behind.entries, was.behind.entries, key)
    and is_revalued(@ahead.entries, was.ahead.entries, key)
    and is_revalued(@front.entries, was.front.entries, key)
    and @links.size == was.links.size
    and every i, link in @links {
      other = was.links[i]
      link.previous == other.previous
        and link.next == other.next
        and link.twig.is_revalued(other.twig, key)
    }
}

pub proof fn Tree.revalues(self, was: Tree<K, V>, key: K) {
  require was.is_sound() and @is_revalued(was, key)

  claim @is_sound()
    and @before_gap().size == was.before_gap().size
    and @leaf_at(@current).entries.size == was.leaf_at(@current).entries.size
  claim every point: K? {
    @place_for(point) == was.place_for(point)
      and @leaf_for(point).span == was.leaf_for(point).span
      and @leaf_for(point).entries.size == was.leaf_for(point).entries.size
  }

  claim every other: K {
    (@value_of(other) is none) == (was.value_of(other) is none)
      and (other == key or identical(@value_of(other), was.value_of(other)))
  }

  prove every i, link in @links {
    other = was.links[i].twig
    link.twig.is_valid() == other.is_valid()
      and link.twig.has_spans_of(other)
      and link.twig.is_spent() == other.is_spent()
  } by {
    link.twig.revalues(was.links[i].twig, key)
  }

  @links[@first_twig].twig.revalues(was.links[@first_twig].twig, key)
  @keeps_spans(was)
  prove @is_valid()
  prove every place: Place {
    if @has(place) {
      is_revalued(@leaf_at(place).entries, was.leaf_at(place).entries, key)
    }
  } by {
    @links[place.twig].twig.revalues(was.links[place.twig].twig, key)
  }

  prove every point: K? { @leaf_for(point).is_sound() } by {
    @leaf_for(point).revalues(was.leaf_for(point), key)
  }

  prove every other: K {
    slot_of(@leaf_for(other).entries, other) == slot_of(was.leaf_for(other).entries, other)
  } by {
    @leaf_for(other).revalues(was.leaf_for(other), key)
  }
}
