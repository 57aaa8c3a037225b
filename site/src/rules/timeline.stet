// Cuts a stretch of time into scenes, during each of which the page stands still. The builder's
// chart, the search for gaps and the exported page are all read from these.
import ./runs { archived_from }
import ./schedule { Lineup, Place, Schedule, stands_still }
import ./span { Span, add_joined, covers, dawn, forever }

pub data Scene { span: Span, lineup: Lineup } where span.from < span.until

pub type Timeline {
  pub readonly schedule: Schedule,
  pub readonly within: Span,
  pub readonly scenes: List<Scene>,
}
  claim every at: Moment { @within.has(at) == @scenes.any(scene => scene.span.has(at)) }
  claim every scene in @scenes { is_true_to(scene, @schedule) }

spec fn is_true_to(scene: Scene, schedule: Schedule) -> Bool {
  every at: Moment {
    if scene.span.has(at) { scene.lineup == schedule.lineup(at) }
  }
}

pub fn Timeline.new(schedule: Schedule, within: Span) -> Timeline {
  claim identical(result.schedule, schedule) and result.within == within

  var scenes = List<Scene>(), from = within.from
  while from < within.until {
    invariant within.from <= from and (from == within.from or from <= within.until)

    until = min(next_change(schedule, from) else within.until, within.until)
    prove every at: Moment {
      if from <= at < until { schedule.lineup(from) == schedule.lineup(at) }
    } by {
      if from <= at < until { stands_still(schedule, from, at) }
    }

    scenes.push(Scene { span: Span { from, until }, lineup: schedule.lineup(from) })
    from = until
  }

  Timeline { schedule, within, scenes }
}

// The times at which the lineup passes a test, joined wherever they touch.
pub fn Timeline.spans_where(self, test: pure fn(Lineup) -> Bool) -> List<Span> {
  claim every at: Moment {
    covers(result, at) == (@within.has(at) and test(@schedule.lineup(at)))
  }

  var spans = List<Span>()
  for done, scene in @scenes {
    invariant every at: Moment {
      covers(spans, at)
        == @scenes[..done].any(earlier => earlier.span.has(at) and test(earlier.lineup))
    }

    if test(scene.lineup) { add_joined(edit spans, scene.span) }
  }

  spans
}

// The times at which a block is in one part of the page.
pub fn Timeline.stays(self, position: Size, place: Place) -> List<Span> {
  claim every at: Moment {
    covers(result, at) == (@within.has(at) and @schedule.lineup(at).part(place).has(position))
  }

  @spans_where(lineup => lineup.part(place).has(position))
}

// The first moment after `after` at which a run begins or ends.
fn next_change(schedule: Schedule, after: Moment) -> Moment? {
  claim if result is some(next) { next > after }
  claim every run in schedule.runs {
    (run.from <= after or result is some(next) and next <= run.from)
      and (run.until <= after or result is some(later) and later <= run.until)
  }

  edges(schedule.runs).filter(edge => edge > after).min()
}

// The moments at which a block comes, goes or joins the archive, in order. An episode that was
// put straight in the archive has always been there, as far as anyone can tell.
pub fn changes(schedule: Schedule) -> List<Moment> {
  runs = schedule.runs.filter(run => not run.is_empty())
  archivals = schedule.episodes().map(it => archived_from(schedule.blocks[it], schedule.runs[it]))
  (edges(runs) + archivals).filter(edge => dawn < edge < forever).sorted()
}

fn edges(runs: [Span]) -> List<Moment> { runs.map(run => run.from) + runs.map(run => run.until) }
