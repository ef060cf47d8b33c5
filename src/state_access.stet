// Who is asking. Only this module can make a Viewer, a Coach or a Player, and State's methods take
// whichever one they need, so a route can't skip the check or ask as someone else.
part of state

import error
import server/http { SignedIn }
import ./roster { Number }

// Someone who is in a season: its real coach, or a member who has a squad there.
pub check Viewer { pub readonly season_id: Text, user_id: Text, is_coach: Bool }

// The real coach of a season.
pub check Coach { season_id: Text }

// A member, acting for their own squad.
pub check Player { pub readonly season_id: Text, pub readonly member: Text }

pub fn State.viewer(self, caller: SignedIn<Text>, season_id: Str) -> Viewer {
  @admit(caller.id, season_id)
}

// The same, for whoever a change is made for.
pub fn State.writer(self, tx: Tx, season_id: Str) -> Viewer { @admit(tx.user_id, season_id) }

// One for each season that the caller is in, oldest first.
pub fn State.viewers(self, caller: SignedIn<Text>) -> List<Viewer> {
  claim succeeds

  coached = @seasons.all_with_key(it => it.coach, caller.id).keys()
  joined = @seasons_joined_by(caller.id)
  ids = (coached + joined).sorted()
  ids.map(id => @admit(caller.id, id))
}

// This leaves out a deleted season whose squads have yet to be swept.
fn State.seasons_joined_by(self, user_id: Str) -> List<Text> {
  claim every id in result { @has_squad_of(id, user_id) }

  keys = @squads.all_with_key(it => it.member, user_id).keys()
  keys.map(key => key.0).filter(id => @seasons.has(id))
}

// An outsider gets 404, as if the season didn't exist.
fn State.admit(self, user_id: Str, season_id: Str) -> Viewer {
  claim succeeds == (@seasons.row(season_id)?.coach == user_id or @has_squad_of(season_id, user_id))
  claim if succeeds {
    result.season_id == season_id
      and result.user_id == user_id
      and result.is_coach == (@seasons.row(season_id)?.coach == user_id)
  }

  is_coach = @is_coach(season_id, user_id)
  is_member = @seasons.has(season_id) and @squads.has((season_id, user_id))
  if not is_coach and not is_member { fail error.not_found() }
  Viewer { season_id, user_id, is_coach }
}

pub fn Viewer.as_coach(self) -> Coach {
  if not @is_coach {
    fail error.forbidden("only the real coach can do that", code: "coach_only")
  }

  Coach { season_id: @season_id }
}

pub fn Viewer.as_player(self) -> Player {
  if @is_coach {
    fail error.forbidden("the real coach has no squad", code: "members_only")
  }

  Player { season_id: @season_id, member: @user_id }
}

fn Player.key(self) -> SquadKey { (@season_id, @member) }

// ## What everyone in a season may see

// `code` is none for all but the coach.
pub data SeasonInfo { name: Text, calendar: Calendar, code: Text? }

pub fn State.season_info(self, viewer: Viewer) -> SeasonInfo {
  Season { name, calendar, code, .. } = @season(viewer.season_id)
  SeasonInfo { name, calendar, code: if viewer.is_coach { code } else { none } }
}

// A squad's `id` is its member's account id.
pub data SquadInfo { id: Text, name: Text, member_name: Text }

pub fn State.squads_of(self, viewer: Viewer) -> List<SquadInfo> { @squads_in(viewer.season_id) }

fn State.squads_in(self, season_id: Str) -> List<SquadInfo> {
  rows = @squads.all().under(season_id).to_list()
  rows.map(((key, squad)) => {
    SquadInfo { id: key.1, name: squad.name, member_name: squad.member_name }
  })
}

pub fn State.schedule_of(self, viewer: Viewer) -> List<(Date, Meet)> {
  @meets.all().under(viewer.season_id).to_list().map(((key, meet)) => (key.1, meet))
}

pub fn State.results_of(self, viewer: Viewer, date: Date) -> Results {
  @results.get((viewer.season_id, date))
    else fail error.not_found("no meet has been run on that day")
}

fn State.season(self, id: Str) -> Season {
  @seasons.get(id) else panic("a season is looked up only once it's known to be there")
}

// ## What only a squad's member may see

pub fn State.squad(self, player: Player) -> Squad {
  @squads.get(player.key()) else panic("a player has a squad")
}

// What one runner has done on each day, oldest first.
pub fn State.log_of(self, player: Player, number: Number) -> List<(Date, Session)> {
  days = @practices.all().under(player.key()).to_list()
  days.map(((key, practice)) => (key.2, practice.sessions[number - 1]))
}

// What each runner did on the last day that was played, if the squad had joined by then.
pub fn State.latest_practice(self, player: Player) -> (Date, List<Session>)? {
  (key, practice) = try @practices.all().under(player.key()).reversed().limit(1).to_list().first()
  (key.2, practice.sessions)
}

// This is empty if the squad has entered nobody.
pub fn State.lineup(self, player: Player, date: Date) -> Lineup {
  if not @meets.has((player.season_id, date)) { fail error.not_found() }
  @lineups.get((player.season_id, player.member, date)) else Lineup {}
}

// This is empty if the squad entered nobody.
pub fn State.review(self, player: Player, date: Date) -> Review {
  if not @results.has((player.season_id, date)) {
    fail error.not_found("no meet has been run on that day")
  }

  @reviews.get((player.season_id, player.member, date)) else Review { verdicts: [] }
}
