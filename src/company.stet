// The company's own file: its rules, its studios, its dancers and their groups.
import json { Json }
import unicode
import ./rules { Minutes, Rule }

pub data Company {
  name: Text,
  // How long before a limit the board begins to warn.
  warning_minutes: Minutes = 10,
  rules: Rules,
  studios: Studios,
  // The walk between any two studios that `walks` doesn't list.
  walk_minutes: Minutes,
  walks: List<Walk> = [],
  dancers: Dancers,
  groups: List<Group> = [],
}

pub type Rules = List<Rule> where it.size > 0, "needs at least one rule"
pub type Studios = List<Text> where it.size > 0, "needs at least one studio"
pub type Dancers = List<Dancer> where it.size > 0, "needs at least one dancer"

pub data Walk { between: (Text, Text), minutes: Minutes }
pub data Dancer { name: Text, understudies: List<Text> = [] }

// A name that stands for several dancers in a call's cast.
pub data Group { name: Text, dancers: List<Text> }

Company is Json

pub data Mistake { message: Text }

// An unknown field is refused, since a misspelled one would silently drop part of a rule.
pub fn Company.parse(contents: [u8]) -> Company {
  company = json.decode_strict<Company>(contents) catch e { fail Mistake { message: "{e}" } }
  check_names("rule", company.rules.map(rule => copy rule.title()))
  check_names("studio", company.studios)
  check_names("dancer", company.dancers.map(dancer => dancer.name))
  check_names("group", company.groups.map(group => group.name))
  company.check_walks()
  company.check_understudies()
  company.check_groups()
  company
}

pub fn Company.has_dancer(self, name: Str) -> Bool { @dancers.any(dancer => dancer.name == name) }

// Returns the dancers whom a name in a cast stands for, or none if the company has no such name.
pub fn Company.dancers_called(self, name: Str) -> List<Text>? {
  if @has_dancer(name) { return [name] }
  @groups.first_where(group => group.name == name)?.dancers
}

// A name that the file repeats is returned once.
pub fn Company.understudies_of(self, name: Str) -> List<Text> {
  claim every understudy: Text {
    result.has(understudy)
      == any dancer in @dancers { dancer.name == name and dancer.understudies.has(understudy) }
  }

  listed = @dancers.filter(dancer => dancer.name == name).flat_map(dancer => dancer.understudies)
  Set.of(listed).keys()
}

pub fn Company.minutes_between(self, from: Str, to: Str) -> Minutes {
  spec listed = @walks.filter(walk => walk.between == (from, to) or walk.between == (to, from))

  // A walk takes the time that's listed for it in either direction, or else the usual time.
  claim if from == to {
    result == 0
  } else if listed.is_empty() {
    result == @walk_minutes
  } else {
    any walk in listed { result == walk.minutes }
  }

  if from == to { return 0 }
  @walks.first_where(walk => walk.joins(from, to))?.minutes else @walk_minutes
}

fn Walk.joins(self, one: Str, other: Str) -> Bool {
  (first, second) = @between
  (first == one and second == other) or (first == other and second == one)
}

fn check_names(kind: Str, names: [Text]) {
  var seen = Set<Text>()
  for name in names {
    key = unicode.name_key(name)
    if key.is_empty() { fail Mistake { message: "a {kind} has no name" } }
    if seen.has(key) {
      fail Mistake { message: "the {kind} {name} is listed twice" }
    }

    seen.add(key)
  }
}

fn Company.check_walks(self) {
  for walk in @walks {
    (from, to) = walk.between
    if from == to or not @studios.has(from) or not @studios.has(to) {
      fail Mistake { message: "the walk between {from} and {to} doesn't join two studios" }
    }

    if @walks.count(other => other.joins(from, to)) > 1 {
      fail Mistake { message: "the walk between {from} and {to} is listed twice" }
    }
  }
}

fn Company.check_understudies(self) {
  for dancer in @dancers {
    for understudy in dancer.understudies {
      if understudy == dancer.name or not @has_dancer(understudy) {
        fail Mistake { message: "{dancer.name}'s understudy {understudy} isn't another dancer" }
      }
    }
  }
}

fn Company.check_groups(self) {
  for group in @groups {
    key = unicode.name_key(group.name)
    if @dancers.any(dancer => unicode.name_key(dancer.name) == key) {
      fail Mistake { message: "the group {group.name} is named like a dancer" }
    }

    if group.dancers.first_where(dancer => not @has_dancer(dancer)) is some(unknown) {
      fail Mistake { message: "the group {group.name} has {unknown}, who isn't a dancer" }
    }
  }
}
