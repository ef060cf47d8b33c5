// Scores a meet from its order of finish, which is given as each finisher's team.

pub type Team = Text

// The places of one team's finishers, in order. An eighth runner would wrongly push rivals down.
pub data Card { team: Team, places: List<Size> } where 5 <= places.size <= 7

// The winner's rank is 1.
pub data TeamScore { card: Card, rank: Int }

// Whether a team has enough finishers to be scored.
pub fn is_complete(order: [Team], team: Str) -> Bool { order.count(each => each == team) >= 5 }

// The order of finish without the runners of incomplete teams. Places are counted in this.
fn scoring_order(order: [Team]) -> List<Team> {
  claim result == without_short_teams(order)

  order.filter(team => is_complete(order, team))
}

// The places of one team's runners, counting from 1.
fn places_of(order: [Team], team: Str) -> List<Size> {
  claim result == places_in(order, team)
  claim result.size == order.count(each => each == team)

  var places = List<Size>()
  for at, each in order {
    if each == team { places.push(at + 1) }
  }

  places
}

pub fn Card.total(self) -> Int {
  claim result == first_five(self)

  @places[0..5].sum()
}

fn Card.beats(self, rival: Card) -> Bool {
  claim result == is_ahead(self, rival)

  if @total() != rival.total() { return @total() < rival.total() }
  our_sixth = @places.get(5) else return false
  their_sixth = rival.places.get(5) else return true
  our_sixth < their_sixth
}

// Returns the scores of the complete teams, best first. No team may have over seven finishers.
pub fn score(order: [Team]) -> List<TeamScore> {
  claim are_cards_of(result.map(each => each.card), order)
  claim are_ranked(result)

  // These two say what those ranks mean for a pair of teams. No team ties with or loses to one that
  // it's ahead of, and so isn't listed below it either.
  claim every a in result {
    every b in result {
      if is_ahead(a.card, b.card) { a.rank < b.rank }
    }
  }

  // Teams share a rank if they have the same score, and neither has a sixth runner to part them.
  claim every a in result {
    every b in result {
      if first_five(a.card) == first_five(b.card) and a.card.places.get(5) == b.card.places.get(5) {
        a.rank == b.rank
      }
    }
  }

  var scores = rank_all(cards_of(order))
  spec unsorted = scores
  scores.sort_by(each => each.rank)
  prove every each in scores {
    count_scores_ahead(scores, each.card) == count_ahead(unsorted.map(it => it.card), each.card)
  } by {
    sorting_keeps_count_ahead(unsorted, scores, each.card)
  }

  scores
}

fn cards_of(order: [Team]) -> List<Card> {
  claim are_cards_of(result, order) and result.all_distinct(card => card.team)

  scored = scoring_order(order)
  Set.of(scored).keys().map(team => Card { team, places: places_of(scored, team) })
}

fn rank_all(cards: [Card]) -> List<TeamScore> {
  claim result.map(each => each.card) == cards
  claim every each in result { each.rank == 1 + count_ahead(cards, each.card) }

  cards.map(card => TeamScore { card, rank: rank_among(cards, card) })
}

fn rank_among(cards: [Card], card: Card) -> Int {
  claim result == 1 + count_ahead(cards, card)

  1 + cards.count(rival => rival.beats(card))
}

// ## The rules, as the claims state them

spec fn without_short_teams(order: [Team]) -> [Team] {
  order.filter(team => order.count(each => each == team) >= 5)
}

// Whether just the teams with five finishers are scored, each with its places among those teams.
pub spec fn are_cards_of(cards: [Card], order: [Team]) -> Bool {
  (every card in cards {
    order.count(team => team == card.team) >= 5
      and card.places == places_in(without_short_teams(order), card.team)
  })
    and (every team in order {
      if order.count(each => each == team) >= 5 {
        any card in cards { card.team == team }
      }
    })
}

// Whether each team is listed once, best first, and ranked by how many are ahead of it.
pub spec fn are_ranked(scores: [TeamScore]) -> Bool {
  scores.all_distinct(each => each.card.team)
    and (every j in 0..scores.size {
      every i in 0..j { scores[i].rank <= scores[j].rank }
    })
    and (every each in scores { each.rank == 1 + count_scores_ahead(scores, each.card) })
}

// The place of the finisher at this position, among the runners of complete teams.
pub spec fn scoring_place(order: [Team], at: Int) -> Int {
  require 0 <= at <= order.size

  1 + order[..at].count(team => order.count(each => each == team) >= 5)
}

// How many of their own team beat the finisher at this position.
pub spec fn teammates_ahead(order: [Team], at: Int) -> Int {
  require 0 <= at < order.size

  order[..at].count(team => team == order[at])
}

spec fn places_in(order: [Team], team: Str) -> [Int] {
  claim result.size == order.count(each => each == team)

  last = order.last() else return []
  earlier = places_in(order[..order.size - 1], team)
  if last == team { earlier + [order.size] } else { earlier }
}

spec fn first_five(card: Card) -> Int {
  card.places[0] + card.places[1] + card.places[2] + card.places[3] + card.places[4]
}

spec fn is_ahead(a: Card, b: Card) -> Bool {
  has_better_sixth = a.places.size > 5 and (b.places.size == 5 or a.places[5] < b.places[5])
  first_five(a) < first_five(b) or (first_five(a) == first_five(b) and has_better_sixth)
}

spec fn count_ahead(cards: [Card], card: Card) -> Int {
  cards.count(rival => is_ahead(rival, card))
}

spec fn count_scores_ahead(scores: [TeamScore], card: Card) -> Int {
  scores.count(rival => is_ahead(rival.card, card))
}

proof fn sorting_keeps_count_ahead(ranked: [TeamScore], sorted: [TeamScore], card: Card) {
  require is_permutation(sorted, ranked)
  claim count_scores_ahead(sorted, card) == count_ahead(ranked.map(each => each.card), card)
}

// A team of four or fewer changes nobody's place, wherever its runners finish.
pub proof fn short_team_costs_nobody(order: [Team], short: Str) {
  require order.count(team => team == short) < 5
  claim without_short_teams(order) == without_short_teams(order.filter(team => team != short))

  others = order.filter(team => team != short)

  filter_same(
    others,
    team => others.count(each => each == team) >= 5,
    team => order.count(each => each == team) >= 5,
  )
  short_team_is_filtered_out(order, short, order)
}

proof fn short_team_is_filtered_out(order: [Team], short: Str, part: [Team]) {
  require order.count(team => team == short) < 5
  claim part.filter(team => team != short).filter(team => order.count(each => each == team) >= 5)
    == part.filter(team => order.count(each => each == team) >= 5)

  if part.size > 0 {
    short_team_is_filtered_out(order, short, part[..part.size - 1])
  }
}

// A team's card has each of its finishers' places, in their order.
pub proof fn card_has_place(scores: [TeamScore], order: [Team], at: Int) {
  require are_cards_of(scores.map(each => each.card), order), 0 <= at < order.size
  claim every each in scores {
    if each.card.team == order[at] {
      each.card.places.get(teammates_ahead(order, at)) == scoring_place(order, at)
    }
  }

  if order.count(each => each == order[at]) >= 5 { part_has_place(order, order, at) }
}

proof fn part_has_place(order: [Team], part: [Team], at: Int) {
  require 0 <= at < part.size, order.count(each => each == part[at]) >= 5
  claim places_in(part.filter(team => order.count(each => each == team) >= 5), part[at])
      .get(part[..at].count(team => team == part[at]))
    == 1 + part[..at].count(team => order.count(each => each == team) >= 5)

  if at < part.size - 1 { part_has_place(order, part[..part.size - 1], at) }
}
