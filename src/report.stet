// A round's report. It's made once, at closing, and saved in the form in which it's sent.
import json { Json }
import ./comparison { Comparison }
import ./difference
import ./plan { Limits, Plan }
import ./screening { Controls, fails_screening, Screening }
import ./trial { Rating }

// All that one listener rated, which may be only some of their trials, or none.
pub data Submission { name: Text, ratings: List<Rating> }

fn Submission.controls(self) -> List<Controls> { @ratings.map(rating => rating.controls) }

pub data Screened { name: Text, screening: Screening }

pub data Report {
  best: Text?,
  confidence_percent: Int,
  comparisons: List<Comparison>,
  limits: Limits,
  listeners: List<Screened>,
}

pub Report is Json { writes_null = true }

pub fn analyze(plan: Plan, submissions: [Submission]) -> Report {
  // The report lists every listener, and sets aside just those whose controls fail the limits.
  claim result.limits == plan.limits and result.listeners.size == submissions.size
  claim every at, submission in submissions {
    result.listeners[at].name == submission.name
      and result.listeners[at].screening.set_aside
        == fails_screening(plan.limits, submission.ratings.map(rating => rating.controls))
  }

  // The methods are compared on the ratings of all the others, and on nothing else.
  claim result.comparisons == comparison.compare(plan, kept_ratings(plan.limits, submissions))
  claim result.best == comparison.best(plan, result.comparisons)

  // No method is called the best for want of a comparison with one of the others.
  claim if result.best is some(winner) {
    every other in plan.methods {
      other == winner or any pair in result.comparisons { pair.shows_ahead(winner, other) }
    }
  }

  listeners = submissions.map(submission => {
    Screened {
      name: submission.name,
      screening: screening.screen(plan.limits, submission.controls()),
    }
  })

  comparisons = comparison.compare(plan, kept_ratings(plan.limits, submissions))
  Report {
    best: comparison.best(plan, comparisons),
    confidence_percent: difference.confidence_percent,
    comparisons,
    limits: plan.limits,
    listeners,
  }
}

fn kept_ratings(limits: Limits, submissions: [Submission]) -> List<List<Rating>> {
  claim result
    == submissions
      .filter(
        submission => not fails_screening(limits, submission.ratings.map(rating => rating.controls))
      )
      .map(submission => submission.ratings)

  kept =
    submissions.filter(submission => not screening.screen(limits, submission.controls()).set_aside)
  kept.map(submission => submission.ratings)
}
