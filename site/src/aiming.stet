// The one proposal that's showing, if a stage has been aimed at a rock. It isn't saved.
import ./bench
import ./notebook
import ./rules/aim { Obstacle, Proposal }
import ./rules/fit { Sample }
import ./rules/minerals { Mineral }
import ./rules/series { Series }

data Answer { about: Series, proposal: Proposal }

var answer: Answer? = none

pub live targets = aim.targets(notebook.rocks, notebook.working.parent)
pub live proposal = if @answer?.about == notebook.current { @answer?.proposal } else { none }

pub fn obstacle(at: Int) -> Obstacle? { aim.obstacle(bench.outcome?.run, @targets, at) }

pub fn aim_at(at: Size, rock: Sample, added: [Mineral]) {
  @answer = aim.propose(notebook.rocks, notebook.working, at, rock, added: added)
    .map(found => Answer { about: notebook.current, proposal: found })
}

pub fn dismiss() { @answer = none }

// Another tab may just have changed the series, and then the figures wouldn't be those shown.
pub fn try_it() {
  shown = @answer.take() else return
  notebook.change(series => if series == shown.about { series.model = copy shown.proposal.model })
}

// A proposal that has gone doesn't come back with Undo, or when its series is opened again.
task follow_series {
  restart on notebook.current

  if @proposal is none { dismiss() }
}
