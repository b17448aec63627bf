// Makes a sheet for one category of a weighted total. This is a part of sheet.stet because only
// that module can build a Sheet.

part of sheet

// The results at these positions. Each is put in this category, since a substitute's own has no
// effect.
pub fn Sheet.results_for(self, category: Size, members: [Size]) -> List<Result> {
  proved require @are_members(category, members)
  claim result == @member_results(category, members)

  members.map(at => Result { ..@results[at], category: @categories[category].name })
}

// A sheet for one category by itself. `members` has all that count in it by default, and any
// substitutes. `results` is what `results_for` gives for them.
pub fn Sheet.narrowed(self, category: Size, members: [Size], results: [Result]) -> Sheet {
  proved require @are_members(category, members) and results == @member_results(category, members)
  claim result.results == results and result.categories == @categories[category..category + 1]
  claim result.goal == @goal

  var indexes = Map<Size, Size>()
  for index, at in members { indexes[at] = index }

  targets_of = members.map(at => @targets_among(category, members, indexes, at))
  prove every index in 0..results.size {
    are_targets_of(results[index], results, targets_of[index])
  } by {
    members_keep_targets(self, category, members, index, targets_of[index])
  }

  proof {
    members_are_within_limit(self, category, members)
    members_keep_drops(self, category, members)
  }

  Sheet {
    results,
    categories: @categories[category..category + 1],
    goal: @goal,
    category_of: List.filled(members.size, Size(0)),
    even_replacements: even_replacements_of(results, targets_of),
    targets_of,
    drops: [@drops[category]],
  }
}

// The same sheet of one category, which has to keep a result with points possible. emptying.stet
// says why.
pub fn Sheet.keeping_one(self) -> Sheet {
  proved require @categories.size == 1 and @drops[0].is_sparing
  proved require with_points_in(@results, @categories[0].name) <= @drops[0].most
  claim result.results == @results
  claim every other: List<Status> {
    result.permits(other) == (@permits(other) and possible_by(result.results, other) > 0)
  }

  most = Size(@results.count(entry => counts_by_default(entry) and entry.possible > 0) - 1)
  categories: List<Category> = [Category { ..@categories[0], quota: :may_drop(most) }]
  prove every other: List<Status> {
    is_permitted(@results, categories, @goal, other)
      == (@permits(other) and possible_by(@results, other) > 0)
  } by {
    keeping_one_has_a_ratio(self, categories, other)
  }

  Sheet { ..self, categories, drops: [Drops { least: 0, most, is_sparing: true }] }
}

// A substitute's targets in one category, by their positions in `members`. Those with the most
// points possible are first, which speeds up the auction.
fn Sheet.targets_among(
  self,
  category: Size,
  members: [Size],
  indexes: Map<Size, Size>,
  at: Size,
) -> List<Size> {
  proved require @are_members(category, members) and at < @results.size
  proved require every index, member in members {
    indexes.get(member) is some(found) and found == index
  }

  claim @are_targets_among(category, members, at, result)

  var targets = List<Size>()
  for done, target in @targets_of[at] {
    invariant every found in targets { found < members.size }
    invariant every index, member in members {
      targets.has(Size(index)) == @targets_of[at][..done].has(member)
    }

    prove can_replace(@results[at], @results[target])
    prove members.has(target) == (@category_of[target] == category)
    if @category_of[target] == category { targets.push(indexes[target]) }
  }

  targets.sorted_by(index => -@results[members[index]].possible.units)
}
