// The loophole that's traced on the chart. It's the largest, until someone picks another.
import ../rules/loopholes { Loophole }
import ./records
import ./results

// It's kept by its deal's name, so that it stays picked while the curve reorders the list.
var picked: Text? = none

live picked_rank = results.listed.find_where(it => it.delay.deal.name == @picked)

pub live rank = @picked_rank else 0
pub live loophole: Loophole? = results.listed.get(@rank)

// The picked deal, if it has dropped off the list.
pub live dropped = if @picked_rank is none { @picked } else { none }

pub fn pick(deal: Str) { @picked = deal }

pub fn move_by(places: Int) {
  if results.listed.get(@rank + places) is some(next) { pick(next.delay.deal.name) }
}

task forget_when_team_changes {
  restart on records.pasted

  @picked = none
}
