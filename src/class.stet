// A class as the teacher describes it: projects, pupils and the limits on their teams.
import unicode
import ./input

// Positions in a Class's lists, which are in the order of the class file.
pub type PupilId = u32
pub type ProjectId = u32

// A range that includes both of its ends.
pub data Limits { least: Size, most: Size } where least <= most

// This stands for no limit on teams or on wishes. No range in a class file can go above it.
pub const no_limit = Size.largest()

pub const any_number = Limits { least: 0, most: no_limit }

pub data Project { name: Text, team_size: Limits, team_count: Limits = any_number }
  where team_size.least >= 1

// A closed project has no allowed teams.
pub fn Project.is_closed(self) -> Bool { @team_count.most == 0 }

// `projects` has the wishes in use, with wish 1 first. It leaves out any wish for a closed project
// and any past the class's limit, so that those cost nothing later.
pub data Pupil {
  name: Text,
  projects: List<ProjectId>,
  // The wishes past the limit, which only serve to explain a refusal.
  left_out: List<ProjectId> = [],
  apart_from: List<PupilId> = [],
}

// Returns 1 for the pupil's first wish, and so on.
pub fn Pupil.wish_number(self, project: ProjectId) -> Size {
  claim @projects.get(result - 1) == project

  1 + (@projects.find(project) else panic("the pupil has signed up for the project"))
}

pub type Class {
  pub readonly projects: List<Project> = [],
  pub readonly pupils: List<Pupil> = [],
  // Only this many of each pupil's wishes are used.
  wish_limit: Size,
  project_ids: Map<Text, ProjectId> = Map(),
  pupil_ids: Map<Text, PupilId> = Map(),
}

pub type NameError = unknown_project(Text) | unknown_pupil(Text) | repeated(Text) | invisible

NameError is Shown {
  fn text(self) -> Text {
    match self {
      :unknown_project(name) => "no project called {input.excerpt(name)} has been listed"
      :unknown_pupil(name) => "no pupil called {input.excerpt(name)} has been listed"
      :repeated(name) => "{input.excerpt(name)} is named twice"
      :invisible => "a name has only invisible characters"
    }
  }
}

// These can't be seen, and often come along with pasted text.
fn is_invisible(c: Char) -> Bool {
  c is '\u{ad}' | '\u{200b}'..='\u{200d}' | '\u{2060}' | '\u{feff}'
}

// Two names mean the same if they have the same key. The invisible characters go first, since one
// could come between a letter and its accent.
fn key_of(name: Str) -> Text {
  var visible = ""
  for c in name.chars {
    if not is_invisible(c) { visible.push_char(c) }
  }

  unicode.name_key(visible)
}

fn refuse_if_invisible(name: Str) {
  if unicode.trim_where(name, is_invisible).is_empty() { fail NameError.invisible }
}

pub fn Class.new(wish_limit: Size) -> Class { Class { wish_limit } }

pub fn Class.add_project(edit self, take project: Project) {
  refuse_if_invisible(project.name)
  key = key_of(project.name)
  if @project_ids.has(key) { fail NameError.repeated(project.name) }
  @project_ids[key] = u32(@projects.size)
  @projects.push(project)
}

pub fn Class.add_pupil(edit self, name: Str, project_names: [Str]) {
  refuse_if_invisible(name)
  key = key_of(name)
  if @pupil_ids.has(key) { fail NameError.repeated(name) }
  wishes = find_distinct(project_names, project => @find_project(project))
  ranked = wishes.filter(project => not @projects[project].is_closed())
  projects = ranked.first_items(@wish_limit)
  @pupil_ids[key] = u32(@pupils.size)
  @pupils.push(Pupil { name, projects, left_out: ranked[projects.size..] })
}

pub fn Class.keep_apart(edit self, first: Str, second: Str) {
  pair = @find_pupils([first, second])
  @pupils[pair[0]].apart_from.push_unique(pair[1])
  @pupils[pair[1]].apart_from.push_unique(pair[0])
}

// Returns the highest wish number that's in use.
pub fn Class.most_wishes(self) -> Size {
  claim every pupil in @pupils { pupil.projects.size <= result }

  @pupils.map(pupil => pupil.projects.size).max() else 0
}

pub fn Class.pupil_name(self, pupil: PupilId) -> Str { @pupils[pupil].name }

pub fn Class.find_project(self, name: Str) -> ProjectId {
  @project_ids.get(key_of(name)) else fail NameError.unknown_project(name)
}

pub fn Class.find_pupil(self, name: Str) -> PupilId {
  @pupil_ids.get(key_of(name)) else fail NameError.unknown_pupil(name)
}

pub fn Class.find_pupils(self, names: [Str]) -> List<PupilId> {
  find_distinct(names, name => @find_pupil(name))
}

fn find_distinct(names: [Str], find: fn(Str) -> u32 fails NameError) -> List<u32> {
  var ids = Set<u32>()
  for name in names {
    if not ids.add(find(name)) { fail NameError.repeated(name) }
  }

  ids.keys()
}
