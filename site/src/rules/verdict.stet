// Whether one site beats another, and which winner a verdict names.
import ./score { Score }

// A site's mean drive gets shorter when a far target drops out of its reach. So one site only beats
// another if it reaches every target that the other does.
pub fn beats(site: Score, other: Score) -> Bool {
  // It wins just when it's worse in none of the four ways, and better in one.
  claim result == (is_better_somehow(site, other) and not is_better_somehow(other, site))

  // Nobody is sent to a riskier site, or to one that loses a target. These follow from the rule,
  // and stay so that no change to the four ways can do either harm.
  claim if result { site.risk <= other.risk }
  claim if result {
    every i in 0..other.drives.size {
      other.drives[i] is none or site.drives.get(i) is some(some(_))
    }
  }

  is_as_good_as(site, other) and not is_as_good_as(other, site)
}

pub spec fn is_better_somehow(site: Score, other: Score) -> Bool {
  site.risk < other.risk
    or loses_less(site, other)
    or is_nearer(site, other)
    or reaches_more(site, other)
}

// Having no stranded figure is worse than any sum, and ties with itself.
pub spec fn loses_less(site: Score, other: Score) -> Bool {
  site.stranded is some(ours)
    and (if other.stranded is some(theirs) { site.risk + ours < other.risk + theirs })
}

// A site that reaches nothing has the longest drive.
pub spec fn is_nearer(site: Score, other: Score) -> Bool {
  site.shown_drive() is some(ours) and (if other.shown_drive() is some(theirs) { ours < theirs })
}

// The site reaches some target that the other doesn't.
pub spec fn reaches_more(site: Score, other: Score) -> Bool {
  any i in 0..site.drives.size {
    site.drives[i] is not none and other.drives.get(i) is not some(some(_))
  }
}

// The position of the safest site that beats this one. Of two as safe, it's the one that's shown as
// nearer, or else the first.
pub fn beaten_by(site: Score, sites: [Score]) -> Int? {
  claim (result is none) == every rival in sites { not beats(rival, site) }
  claim if result is some(at) {
    0 <= at < sites.size and beats(sites[at], site) and every i in 0..sites.size {
      if beats(sites[i], site) {
        sites[at].risk <= sites[i].risk
          and if sites[at].risk == sites[i].risk {
            is_nearer(sites[at], sites[i]) or (not is_nearer(sites[i], sites[at]) and at <= i)
          }
      }
    }
  }

  rivals = List.filled_by(sites.size, at => at).filter(at => beats(sites[at], site))
  rivals.min_by(at => (sites[at].risk, sites[at].shown_drive() else Int.max_value()))
}

// Wins never go round in a circle, which would leave every site beaten.
pub proof fn wins_go_one_way(a: Score, b: Score, c: Score) {
  claim if beats(a, b) { not beats(b, a) }
  claim if beats(a, b) and beats(b, c) { beats(a, c) }
}

// They show the same figures, and reach the same targets.
pub spec fn look_alike(a: Score, b: Score) -> Bool {
  a.risk == b.risk
    and a.stranded == b.stranded
    and a.shown_drive() == b.shown_drive()
    and not reaches_more(a, b)
    and not reaches_more(b, a)
}

// No verdict turns on anything that isn't shown, whether of the site itself or of a rival.
pub proof fn verdicts_go_by_what_is_shown(sites: [Score], alike: [Score], a: Score, b: Score) {
  require look_alike(a, b)
  require sites.size == alike.size and every i in 0..sites.size { look_alike(sites[i], alike[i]) }
  claim beaten_by(a, sites) == beaten_by(b, alike)

  prove every i in 0..sites.size { beats(sites[i], a) == beats(alike[i], b) }
}

fn is_as_good_as(site: Score, other: Score) -> Bool {
  claim result == not is_better_somehow(other, site)

  for i, theirs in other.drives {
    if theirs is not none and site.drives.get(i) is not some(some(_)) { return false }
  }

  site.risk <= other.risk
    and is_at_most(loss(site), loss(other))
    and is_at_most(site.shown_drive(), other.shown_drive())
}

// The risk plus the stranded figure, each as it's shown.
fn loss(site: Score) -> Int? { site.risk + try site.stranded }

// None is more than any number.
fn is_at_most(figure: Int?, other: Int?) -> Bool {
  match (figure, other) {
    (_, none) => true
    (none, _) => false
    (some(ours), some(theirs)) => ours <= theirs
  }
}
