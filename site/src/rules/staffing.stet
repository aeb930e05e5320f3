// Finds teachers for some pupils. It guesses at likely teams, and the search has the last word.
import ./design { Design, Sleeper, most_goggles }
import ./lab { Lab }
import ./search { Effort }
import ./spelling { Word, frame_of, vowels_of }
import ./words { families }

// For each size of team, this many are tried, within this many positions between them. Altogether
// that's no more than one check may take.
const most_teams = 2_000
const positions_per_size = search.most_positions / most_goggles

// A team that works shows it quickly, so one that doesn't can't use up the others' turns.
const positions_per_team = 3_000

// Bit i stands for the ith of the sets of vowels that make a word in some pupil.
type VowelBits = Int

data Candidate { name: Word, own: List<u8>, carries: VowelBits, promise: Int }

// Gives as few teachers as it can, and goggles for them all. It's none if no team that it tried has
// a way home, though some other might.
pub fn find_teachers(pupils: [Sleeper]) -> Design? {
  claim if result is some(design) {
    design.pupils == pupils and design.roll() is some(roll) and Lab(roll).has_way_home()
  }

  usable = Set.of(pupils.flat_map(pupil => vowels_that_fit(pupil.name))).keys()
  needed = bits_of(pupils.map(pupil => vowels_of(pupil.name)), usable)
  candidates = shortlist(pupils, usable, needed)
  for size in 1..=most_goggles {
    var left: Size = positions_per_size
    for teachers in likely_teams(candidates, size, needed) {
      design = Design { pupils, teachers, goggles: size }
      roll = design.roll() else continue
      allowed = min(left, positions_per_team)
      var effort = Effort { left: allowed }
      route = search.way_home_within(Lab(roll), edit effort) catch _ { none }
      if route is not none { return design }
      left -= allowed - effort.left
      if left == 0 { break }
    }
  }

  none
}

fn vowels_that_fit(name: Str) -> List<List<u8>> {
  family = families.get(frame_of(name)) else return []
  family.map(word => vowels_of(word))
}

fn bits_of(vowel_sets: [List<u8>], usable: [List<u8>]) -> VowelBits {
  search.bits(usable.size, index => vowel_sets.has(usable[index]))
}

// The most promising come first. Those are the ones who can carry most of the class's vowels, and
// whose own are among them.
fn shortlist(pupils: [Sleeper], usable: [List<u8>], needed: VowelBits) -> List<Candidate> {
  taken = pupils.map(pupil => frame_of(pupil.name))
  var all = List<Candidate>()
  for name in words.names {
    own = vowels_of(name)
    if taken.has(frame_of(name)) or not usable.has(own) { continue }
    carries = bits_of(vowels_that_fit(name), usable)
    promise = (carries & needed).count_ones() + (bits_of([own], usable) & needed).count_ones()
    if promise > 0 { all.push(Candidate { name, own, carries, promise }) }
  }

  all.sort_by(candidate => (-candidate.promise, -Int(candidate.carries.count_ones())))

  // Nobody is needed if there's already a whole team who can each do all that they can.
  var chosen = List<Candidate>()
  for candidate in all {
    betters = chosen.count(
      other => other.own == candidate.own and (candidate.carries & ~other.carries) == 0
    )
    if betters < most_goggles { chosen.push(candidate) }
  }

  chosen
}

data Team { members: List<Size>, carries: VowelBits, promise: Int }

// Only a team that can carry all the class's vowels between them has a chance.
fn likely_teams(candidates: [Candidate], size: Int, needed: VowelBits) -> List<List<Text>> {
  var teams = List<Team>()
  gather(candidates, Team { members: [], carries: 0, promise: 0 }, size, needed, edit teams)
  teams.sort_by(team => -team.promise)
  teams.truncate(most_teams)
  teams.map(team => team.members.map(member => "{candidates[member].name}"))
}

// Adds each way of filling the places that are left, from the candidates after the team's last.
fn gather(
  candidates: [Candidate],
  team: Team,
  places: Int,
  needed: VowelBits,
  edit teams: List<Team>,
) {
  if places == 0 { return teams.push(team) }
  from = if team.members.last() is some(last) { last + 1 } else { 0 }
  for at in from..candidates.size {
    carries = team.carries | candidates[at].carries
    if places == 1 and (needed & ~carries) != 0 { continue }
    promise = team.promise + candidates[at].promise
    larger = Team { members: copy team.members + [at], carries, promise }
    gather(candidates, larger, places - 1, needed, edit teams)
  }
}
