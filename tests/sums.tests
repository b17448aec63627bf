import counted { Quota, Report, select }
import ./builders { by_sum, compulsory, elsewhere, entry, scored }

test "the best two of four count" {
  races = [scored("a", 10, 25), scored("b", 25, 25), entry("c", :missed, 25), scored("d", 18, 25)]
  expect select(races, by_sum(:best(2))) == Report {
    total: :sum(43),
    band: none,
    earned: 43,
    possible: 50,
    statuses: [:dropped, :counted, :dropped, :counted],
  }
}

test "a compulsory result takes one of the best places, however bad it is" {
  races = [scored("a", 10, 25), scored("b", 25, 25), compulsory(entry("final", :missed, 50))]
  expect select(races, by_sum(:best(2))).statuses == [:dropped, :counted, :counted]
}

test "must_drop gives up points, and may_drop only gives up a penalty" {
  races = [scored("a", 4, 25), scored("b", -2.5, 25), scored("c", 9, 25)]
  expect select(races, by_sum(:must_drop(2))).earned == 9
  expect select(races, by_sum(:may_drop(2))).earned == 13
  expect select(races, by_sum(:all)).earned == 10.5
}

test "an excused result adds nothing and uses no drop, even if it's compulsory" {
  races = [compulsory(entry("a", :excused, 25)), scored("b", 3, 25), scored("c", 9, 25)]
  expect select(races, by_sum(each(Quota.must_drop(1), Quota.best(1)))) == Report {
    total: :sum(9),
    band: none,
    earned: 9,
    possible: 25,
    statuses: [:excused, :dropped, :counted],
  }
}

test "a quota applies to its own category alone" {
  races = [elsewhere(scored("a", 1, 25)), scored("b", 3, 25), scored("c", 9, 25)]
  expect select(races, by_sum(:must_drop(1))).statuses == [:counted, :dropped, :counted]
}

test "a quota may be larger than its category" {
  races = [scored("a", 3, 25), compulsory(scored("b", 1, 25))]
  expect select(races, by_sum(:best(9))).statuses == [:counted, :counted]
  expect select(races, by_sum(:must_drop(9))).statuses == [:dropped, :counted]
}

test "no results add up to nothing" {
  expect select([], by_sum(:best(3)))
    == Report { total: :sum(0), band: none, earned: 0, possible: 0, statuses: [] }
}
