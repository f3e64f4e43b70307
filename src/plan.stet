// Puts a class's allowed teams in the order that the diagram decides them, and groups them into
// stages. No division has two teams from one stage, so each stage is one choice: a team, or none.
//
// A team's leader is its earliest member, in an order of the pupils that's chosen here. Most stages
// are all the teams that one pupil leads. But a project with a quota, which is a limit on its
// number of teams, has a run of stages to itself, so that the search only keeps one tally at a
// time.
import ./budget { Budget }
import ./class { Class, Limits, Project, ProjectId, PupilId, any_number }
import ./order { Order }
import ./team_list { TeamList }

// This pays for a Stage, its sizes, and where its part of each of the search's lists begins.
const stage_bytes = 384

pub data Stage {
  first_team: Size,
  end_team: Size,
  // How many pupils a choice can place here. That includes 0, for choosing no team.
  sizes: List<Size>,
  // The tally is how many teams have been chosen in this run. After this stage it has to be within
  // tally_limits, and later stages treat every tally from tally_cap up alike.
  tally_limits: Limits = any_number,
  tally_cap: Size = 0,
}

// Returns the tally after a choice that places this many pupils, or none if that breaks the quota.
pub fn Stage.tally_after(self, tally: Size, size: Size) -> Size? {
  next = tally + Int(size > 0)
  if @tally_limits.least <= next <= @tally_limits.most { min(next, @tally_cap) } else { none }
}

pub type Plan { pub readonly teams: TeamList, pub readonly stages: List<Stage> }

pub fn Plan.new(class: Class, edit budget: Budget) -> Plan {
  var plan = Plan { teams: TeamList.new(), stages: [] }
  order = Order.new(class)
  quotas =
    List.filled_by(class.projects.size, id => quota(class.projects[id], order.signed_up[id].size))
  for project in order.projects {
    if quotas[project] is some(limits) {
      plan.add_project(class, project, order.signed_up[project], limits, edit budget)
    }

    for leader in order.finished_by(project) {
      first_team = plan.teams.count()
      for wanted in class.pupils[leader].projects {
        if quotas[wanted] is none {
          plan.teams.add_led_by(class, wanted, leader, order.after(leader, wanted), edit budget)
        }
      }

      if plan.teams.count() > first_team { plan.add_run([first_team], any_number, edit budget) }
    }
  }

  plan
}

pub fn Plan.into_teams(take self) -> TeamList { take @teams }

// Returns the limits on a project's number of teams, or none if its pupils couldn't break them.
fn quota(project: Project, sign_ups: Size) -> Limits? {
  claim never panics

  // Of the numbers of teams that the pupils could form, it allows just those that the project does.
  claim every count in 0..=sign_ups / project.team_size.least {
    limits = result else any_number
    (limits.least <= count <= limits.most)
      == (project.team_count.least <= count <= project.team_count.most)
  }

  limits = project.team_count
  if limits.most < sign_ups / project.team_size.least { return limits }
  if limits.least > 0 { return Limits { ..any_number, least: limits.least } }
  none
}

fn Plan.add_project(
  edit self,
  class: Class,
  project: ProjectId,
  pupils: [PupilId],
  limits: Limits,
  edit budget: Budget,
) {
  // Even a project with no allowed team gets a stage, where its quota is enforced.
  var stage_starts: List<Size> = [@teams.count()]
  for position, leader in pupils {
    first_team = @teams.count()
    @teams.add_led_by(class, project, leader, pupils[position + 1..], edit budget)
    if limits.most > 1 and @teams.count() > first_team { stage_starts.push_unique(first_team) }
  }

  @add_run(stage_starts, limits, edit budget)
}

// Splits the newest teams into stages, from which a number of teams within `limits` must be chosen.
fn Plan.add_run(edit self, stage_starts: [Size], limits: Limits, edit budget: Budget) {
  budget.spend(stage_starts.size * stage_bytes)
  tally_cap = if limits.most < stage_starts.size { limits.most } else { limits.least }
  for position, first_team in stage_starts {
    end_team = stage_starts.get(position + 1) else @teams.count()
    var sizes: List<Size> = [0]
    for team in first_team..end_team { sizes.push_unique(@teams.members(team).size) }

    stages_left = stage_starts.size - position - 1
    @stages.push(Stage {
      first_team,
      end_team,
      sizes,
      tally_limits: Limits { ..limits, least: max(limits.least - stages_left, 0) },
      tally_cap: if stages_left == 0 { 0 } else { min(tally_cap, position + 1) },
    })
  }
}
