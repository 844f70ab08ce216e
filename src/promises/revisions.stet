// What's promised of two cases that differ only in their revisions.
part of back_pay

// The two have one history and one agreement, apart from any revisions that are dated after `day`.
pub spec fn differ_in_later_revisions(one: Case, other: Case, day: Date) -> Bool {
  identical(one.history, other.history)
    and one.agreement.columns == other.agreement.columns
    and one.agreement.policy == other.agreement.policy
    and one.agreement.years.size == other.agreement.years.size
    and every index, year in one.agreement.years {
      as_of(year, day) == as_of(other.agreement.years[index], day)
    }
}

pub spec fn as_of(year: SchoolYear, day: Date) -> SchoolYear {
  if year.revision is some(revision) and day < revision.from {
    SchoolYear { ..year, revision: none }
  } else {
    year
  }
}

pub spec fn place_alike(ones: [Stretch], others: [Stretch], day: Date) -> Bool {
  opaque
  every one in ones {
    every other in others {
      if one.from <= day <= one.to and other.from <= day <= other.to {
        one.placement == other.placement
      }
    }
  }
}
