import ./budget { Budget, max_limit }
import ./model { ModelTeam }
import ./rules { Team }

pub fn ample_budget() -> Budget { Budget.new(max_limit) }

pub fn as_model(team: Team) -> ModelTeam {
  (Int(team.project), team.members.map(member => Int(member)))
}
