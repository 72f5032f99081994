// The overnight test. This is the only module that may look at a true size.
import json { Json }
import ./designs { Design, Gap }
import ./drawing { Feature, Limits }
import ./hinge { Hinge, Label, Link }

// Each part that's still on the bench costs this for the night.
pub const storage_cost = 2

pub data Contact { part: Int, feature: Feature, size: Int }

pub type Verdict = binds | fits | rattles

// `size` is the opening's, less those of the stack.
pub data TestedGap {
  gap: Gap,
  opening: Contact,
  stack: List<Contact>,
  size: Int,
  window: Limits,
  verdict: Verdict,
}

pub data TestedHinge { assembly: Int, design: Design, label: Label, gaps: List<TestedGap> }

fn contact(link: Link) -> Contact {
  Contact { part: link.part, feature: link.dimension.feature, size: link.dimension.true_size() }
}

fn test_gap(stacked: Hinge, design: Design, gap: Gap) -> TestedGap {
  chain = stacked.chain(gap)
  (opening, stack) = (contact(chain.opening), chain.stack.map(contact))
  size = opening.size - stack.sum(it => it.size)
  window = designs.window(design, gap)
  verdict: Verdict = if size < window.low {
    :binds
  } else if size > window.high {
    :rattles
  } else {
    :fits
  }

  TestedGap { gap, opening, stack, size, window, verdict }
}

pub fn test_hinge(number: Int, stacked: Hinge, design: Design) -> TestedHinge {
  claim result.is_good() == stacked.true_sizes().fit(design)
  claim if result.label is :certain_to_fit { result.is_good() }

  gaps = [test_gap(stacked, design, :end_play), test_gap(stacked, design, :clearance)]
  TestedHinge { assembly: number, design, label: stacked.label(design), gaps: copy gaps[..] }
}

fn TestedHinge.is_good(self) -> Bool { @gaps.all(it => it.verdict is :fits) }

// A report is saved as it was written, so a later change to the prices doesn't alter old scores.
pub data Report {
  day: Int,
  points: Int,
  good_fits: List<TestedHinge>,
  escaped_faults: List<TestedHinge>,
  parts_stored: Int,
}

pub Report is Json

pub fn report(day: Int, shipped: [TestedHinge], parts_stored: Int) -> Report {
  good_fits = shipped.filter(it => it.is_good())
  escaped_faults = shipped.filter(it => not it.is_good())
  points = good_fits.sum(it => it.design.reward)
    - escaped_faults.sum(it => it.design.penalty)
    - parts_stored * storage_cost

  Report { day, points, good_fits, escaped_faults, parts_stored }
}
